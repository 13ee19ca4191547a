import calls { ExportCall }
import tasks
import test_tabs { css }
import server/scenarios { TestClient }
import ./account { joined, signed_in }
import ./state { StretchName }
import ./main { play }
import ./people { invited }

pub fn officer() -> TestClient { invited("rina", :officer).0 }

pub fn add_stretch(officer: TestClient, name: StretchName, flows_into: Text?) -> Text {
  officer.send(Server.stretches.add(StretchDetails { name, flows_into }))
}

pub fn remove_stretch(officer: TestClient, id: Str) {
  seen = officer.send(Server.stretches.whole_river()).find(id) else panic("it's there")
  officer.send(Server.stretches.remove(Seen.of(seen)))
}

pub data RiverIds { meghna: Text, titas: Text, gomti: Text, khal: Text }

// The Khal flows into the Titas. That and the Gomti flow into the Meghna.
pub fn add_river(officer: TestClient) -> RiverIds {
  meghna = add_stretch(officer, "Meghna", none)
  titas = add_stretch(officer, "Titas", meghna)
  gomti = add_stretch(officer, "Gomti", meghna)
  RiverIds { meghna, titas, gomti, khal: add_stretch(officer, "Khal", titas) }
}

test "an officer adds a stretch, and a member can't" with scenarios, test_tabs {
  play(() => {
    tab = officer().open_tab("/")
    tab.type("Name", "Titas")
    tab.click("Add stretch")
    expect tab.texts(css("main li")) == ["Titas"]
    expect add_stretch(joined("ann"), "Gomti", none) fails e and e.kind is :forbidden
  })
}

test "a stretch can't flow into itself, or into one that's upstream" with scenarios {
  play(() => {
    rina = officer()
    ids = add_river(rina)
    was = StretchDetails { name: "Meghna", flows_into: none }
    circle =
      Edit.of(was, StretchDetails { ..was, flows_into: each(ids.meghna, ids.titas, ids.khal) })
    expect rina.send(Server.stretches.update(ids.meghna, circle)) fails e
      and e.message.contains("in a circle")
  })
}

test "two officers who turn two stretches into each other at once don't make a circle"
    with scenarios {
  play(() => {
    simulate(only: [], () => {
      (rina, admin) = (officer(), signed_in("admin"))
      ids = add_river(rina)
      turns = [
        (rina, turning("Titas", ids.titas, from: ids.meghna, to: ids.gomti)),
        (admin, turning("Gomti", ids.gomti, from: ids.meghna, to: ids.titas)),
      ]
      replies = tasks.map_index(2, i => turns[i].0.post_call(turns[i].1))
      expect replies.count(reply => reply.status() == 200) == 1
      expect replies.count(reply => reply.contains("in a circle")) == 1
    })
  })
}

fn turning(name: StretchName, id: Str, from: Str, to: Str) -> ExportCall<StretchDetails> {
  was = StretchDetails { name, flows_into: from }
  Server.stretches.update(id, Edit.of(was, StretchDetails { name, flows_into: to }))
}

test "a name is used once, however it's written" with scenarios {
  play(() => {
    rina = officer()
    _ = add_river(rina)
    expect add_stretch(rina, " TITAS", none) fails e
      and e.message == "Another stretch has that name."
  })
}

test "a stretch is removed only once nothing flows into it, and then nothing can" with scenarios {
  play(() => {
    rina = officer()
    ids = add_river(rina)
    expect remove_stretch(rina, ids.titas) fails e
      and e.message == "Khal flows into Titas. Move or remove that first."
    remove_stretch(rina, ids.khal)
    remove_stretch(rina, ids.titas)
    expect add_stretch(rina, "Late", ids.titas) fails e
      and e.message == "That stretch has been removed."
  })
}
