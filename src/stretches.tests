import calls { ExportCall }
import tasks
import test_tabs { css }
import server/scenarios { TestClient }
import ./account { joined, signed_in }
import ./state { StretchName }
import ./main { play }
import ./people { invited }

pub fn officer() -> TestClient { invited("rina", :officer).0 }

pub fn add_stretch(officer: TestClient, name: StretchName, flows_into: Text?) -> Text {
  officer.send(Server.stretches.add(StretchDetails { name, flows_into }))
}

pub fn remove_stretch(officer: TestClient, id: Str) {
  seen = officer.send(Server.stretches.whole_river()).find(id) else panic("it's there")
  officer.send(Server.stretches.remove(Seen.of(seen)))
}

pub data RiverIds { meghna: Text, titas: Text, gomti: Text, khal: Text }

// The Khal flows into the Titas. That and the Gomti flow into the Meghna.
pub fn add_river(officer: TestClient) -> RiverIds {
  meghna = add_stretch(officer, "Meghna", none)
  titas = add_stretch(officer, "Titas", meghna)
  gomti = add_stretch(officer, "Gomti", meghna)
  RiverIds { meghna, titas, gomti, khal: add_stretch(officer, "Khal", titas) }
}

test "an officer draws a river, and then moves, renames and removes a stretch"
    with scenarios, test_tabs {
  play(() => {
    rina = officer()
    tab = rina.open_tab("/stretches")
    expect tab.is_visible("The river has no stretches yet.")
    for name in ["Meghna", "Titas", "Gomti"] {
      tab.click("Add a stretch")
      tab.type("Name", name)
      tab.click("Add")
    }

    expect tab.texts(css(".map li")) == ["Meghna", "Titas", "Gomti"]
    tab.click(css(".map button", text: "Gomti"))
    expect tab.texts(css("option")) == ["Nothing: it leaves our waters", "Meghna", "Titas"]
    tab.type("Name", "Khal")
    tab.type("Flows into", "Titas")
    tab.click("Save")
    expect tab.is_visible("The stretch has been saved.")
    whole = rina.send(Server.stretches.whole_river())
    expect whole.stretches.map(it => "{it.name} > {whole.name_of(it.flows_into else it.id)}")
      == ["Meghna > Meghna", "Titas > Meghna", "Khal > Titas"]

    tab.click("Remove")
    tab.click("Remove it")
    expect tab.texts(css(".map li")) == ["Meghna", "Titas"]
  })
}

test "a member sees the river, but can't change it" with scenarios, test_tabs {
  play(() => {
    (ids, ann) = (add_river(officer()), joined("ann"))
    expect ann.open_tab("/").texts(css(".map li")) == ["Meghna", "Titas", "Gomti", "Khal"]
    expect not ann.open_tab("/stretches").is_visible("Add a stretch")
    expect add_stretch(ann, "Dakatia", none) fails e and e.kind is :forbidden
    expect remove_stretch(ann, ids.khal) fails e and e.kind is :forbidden
    expect ann.send(turning("Khal", ids.khal, from: ids.titas, to: ids.gomti)) fails e
      and e.kind is :forbidden
  })
}

test "a stretch can't flow into itself, or into one that's upstream" with scenarios {
  play(() => {
    rina = officer()
    ids = add_river(rina)
    was = StretchDetails { name: "Meghna", flows_into: none }
    circle =
      Edit.of(was, StretchDetails { ..was, flows_into: each(ids.meghna, ids.titas, ids.khal) })
    expect rina.send(Server.stretches.update(ids.meghna, circle)) fails e
      and e.message.contains("in a circle")
  })
}

test "two officers who turn two stretches into each other at once don't make a circle"
    with scenarios {
  play(() => {
    simulate(only: [], () => {
      (rina, admin) = (officer(), signed_in("admin"))
      ids = add_river(rina)
      turns = [
        (rina, turning("Titas", ids.titas, from: ids.meghna, to: ids.gomti)),
        (admin, turning("Gomti", ids.gomti, from: ids.meghna, to: ids.titas)),
      ]
      replies = tasks.map_index(2, i => turns[i].0.post_call(turns[i].1))
      expect replies.count(reply => reply.status() == 200) == 1
      expect replies.count(reply => reply.contains("in a circle")) == 1
    })
  })
}

fn turning(name: StretchName, id: Str, from: Str, to: Str) -> ExportCall<StretchDetails> {
  was = StretchDetails { name, flows_into: from }
  Server.stretches.update(id, Edit.of(was, StretchDetails { name, flows_into: to }))
}

test "a name is used once, however it's written" with scenarios {
  play(() => {
    rina = officer()
    _ = add_river(rina)
    expect add_stretch(rina, " TITAS", none) fails e
      and e.message == "Another stretch has that name."
  })
}

test "a stretch is removed only once nothing flows into it, and then nothing can" with scenarios {
  play(() => {
    rina = officer()
    ids = add_river(rina)
    expect remove_stretch(rina, ids.titas) fails e
      and e.message == "Khal flows into Titas. Move or remove that first."
    remove_stretch(rina, ids.khal)
    remove_stretch(rina, ids.titas)
    expect add_stretch(rina, "Late", ids.titas) fails e
      and e.message == "That stretch has been removed."
  })
}

test "the water is drawn from each stretch's top to the top of the next" with scenarios, test_tabs {
  play(() => {
    rina = officer()
    _ = add_river(rina)
    tab = rina.open_tab("/")

    // From the narrowest, these are the Gomti, the Khal, the Titas and the Meghna.
    ends = [1, 2, 3, 4].map(
      n => ends_of(tab.attribute(css(".map g:nth-child({n}) .current"), "d") else "")
    )
    expect ends
      == ["250,101 to 200,185", "150,17 to 150,101", "150,101 to 200,185", "200,185 to 200,269"]
  })
}

fn ends_of(path: Str) -> Text {
  numbers =
    path.words().list().filter_map(word => word.to_float()).map(number => number.to_fixed(0))
  "{numbers[..2].join(",")} to {numbers[numbers.size - 2..].join(",")}"
}

test "a river that's too wide for a phone can be zoomed" with scenarios, test_tabs {
  play(() => {
    rina = officer()
    ids = add_river(rina)
    expect not rina.open_tab("/").is_visible("Zoom in")
    for number in 1..=4 { _ = add_stretch(rina, "Creek {number}", ids.meghna) }
    tab = rina.open_tab("/")
    expect tab.is_enabled("Zoom in") and tab.count(css(".map li")) == 8
  })
}
