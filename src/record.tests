import calls { Edit, Seen }
import test_tabs { css }
import server/scenarios { TestClient, wait }
import ../share/calendar { in_march }
import ../share/closing { Closure, closure }
import ../share/waters { permit }
import ./account { join_as_eve, signed_in }
import ./closures
import ./cooperative { spring, wait_past_march_10 }
import ./fishers { FisherDetails, add_fisher, remove_fisher }
import ./main { play }
import ./people { id_of }
import ./permits
import ./rice
import ./seasons { add_season }
import ./sheet_calls { making_final, reopening, sheet_of }
import ./stretches { add_river, officer }

with scenarios

test "the record says who changed what, and from what, and only officers read it" with test_tabs {
  play(() => {
    it = spring()
    notice = copy it.rina.send(Server.closures.list())[0]
    shorter = Edit.of(notice.closure, Closure { ..notice.closure, days: in_march(1, 5) })
    _ = signed_in("admin").send(Server.closures.update(notice.id, shorter))
    it.rina.send(
      Server.permits.withdraw(Seen.of(it.rina.send(Server.permits.of_fisher(it.id_of(:ann)))[0]))
    )
    it.settle()
    it.rina.send(it.collecting(:karim))

    tab = it.rina.open_tab("/record")
    expect tab.texts(css(".record li:nth-child(-n+4) .lines > :not(small)")) == [
      "Handed 29 kg to Karim (roll no. 2)",
      "Spring, 1 Mar 2027 to 10 Mar 2027",
      "Made the shares final",
      "Spring, 1 Mar 2027 to 10 Mar 2027",
      "Withdrew a permit of ann (roll no. 1)",
      "Khal, 1 Mar 2027 to 31 Mar 2027",
      "Changed a closure",
      "Titas and everything upstream, 1 Mar 2027 to 6 Mar 2027: Hilsa spawning",
      "Titas and everything upstream, 1 Mar 2027 to 5 Mar 2027: Hilsa spawning",
    ]

    expect tab.has_text(
      css(".record li:nth-child(4) small"),
      "admin@example.com (Admin) · Mar 1, 2027",
    )
    expect it.ann.send(Server.record.page(none)) fails e and e.kind is :forbidden
  })
}

// The test's browser is on UTC, where it's still March 11.
test "the record and the sheet give a handover the same day, wherever the reader is"
    with test_tabs {
  play(() => {
    it = spring()
    it.settle()
    wait(10h)
    it.rina.send(it.collecting(:karim))
    tab = it.open_sheet()
    expect tab.texts(css("tbody .status")) == ["Mar 12, 2027"]
    tab.click("Record")
    expect tab.has_text(css(".record li:first-child small"), "Mar 12, 2027, 1:00")
  })
}

test "the second page starts where the first one ends" {
  play(() => {
    rina = officer()
    for number in 1..=52 { _ = add_fisher(rina, "Fisher {number}") }
    first = rina.send(Server.record.page(none))
    expect first.lines.size == 50 and first.lines[49].is_now.starts_with("Fisher 3 (")
    second = rina.send(Server.record.page(first.next))
    expect second.lines.size == 2 and second.lines[0].is_now.starts_with("Fisher 2 (")
  })
}

test "the record tells a handover to one Karim from a handover to another" {
  play(() => {
    it = spring()
    same_waters = permit([it.stretch_id("Titas"), it.stretch_id("Gomti")], 1, 31)
    it.rina.send(Server.permits.issue(add_fisher(it.rina, "Karim"), same_waters))
    it.settle()
    it.rina.send(it.collecting(:karim))
    it.rina.send(Server.rice.mark_collected(it.season_id, Seen.of(it.sheet().rows[4])))
    lines = it.rina.send(Server.record.page(none)).lines
    expect (lines[0].what, lines[0].is_now) != (lines[1].what, lines[1].is_now)
  })
}

// ## Namesakes
// Only stretches need different names. So these make every kind of change to each of two
// namesakes, and no two of those entries may read the same.

// Returns the entries that have this name, and that read the same as another.
fn look_alikes(reader: TestClient, name: Str) -> List<Text> {
  lines = reader.send(Server.record.page(none)).lines
  entries = lines.map(it => "{it.what}: {it.was}: {it.is_now}").filter(it => it.contains(name))
  expect entries.size >= 10 and lines.size < page_size
  entries.filter(entry => entries.count(other => other == entry) > 1)
}

fn settle_and_take_back(rina: TestClient, season_id: Text) {
  rina.send(making_final(sheet_of(rina, season_id)))
  for row in sheet_of(rina, season_id).rows {
    rina.send(Server.rice.mark_collected(season_id, Seen.of(row)))
  }

  sheet = sheet_of(rina, season_id)
  for row in sheet.rows {
    rina.send(Server.rice.unmark_collected(season_id, Seen.of(row)))
  }

  rina.send(reopening(sheet))
}

test "every entry about a fisher says which one" {
  play(() => {
    rina = officer()
    khal = copy add_river(rina).khal
    (ids, waters) = ([add_fisher(rina, "Karim"), add_fisher(rina, "Karim")], permit([khal], 1, 9))
    for id in ids { rina.send(Server.permits.issue(id, waters)) }
    rina.send(Server.closures.declare(closure(khal, :one_stretch, 1, 9)))
    wait_past_march_10()
    settle_and_take_back(rina, add_season(rina, 1, 2, 100))
    for id in ids {
      issued = copy rina.send(Server.permits.of_fisher(id))[0]
      _ = rina.send(Server.permits.update(id, issued.id, Edit.of(waters, waters)))
      rina.send(Server.permits.withdraw(Seen.of(issued)))
      rina.send(Server.people.invite("Karim", "karim@example.com", :member))
      was = rina.send(Server.fishers.one(id)).details
      linked = FisherDetails { ..was, account_id: id_of(rina, "karim") }
      _ = rina.send(Server.fishers.update(id, Edit.of(was, linked)))
      rina.send(Server.people.withdraw(id_of(rina, "karim")))
      remove_fisher(rina, id)
    }

    expect look_alikes(rina, "Karim") == []
  })
}

test "every entry about a season says which one" {
  play(() => {
    rina = officer()
    khal = copy add_river(rina).khal
    rina.send(Server.permits.issue(add_fisher(rina, "Karim"), permit([khal], 1, 9)))
    rina.send(Server.closures.declare(closure(khal, :one_stretch, 1, 9)))
    wait_past_march_10()
    for day in [1, 2] {
      id = add_season(rina, day, day, 100)
      settle_and_take_back(rina, id)
      season = copy rina.send(Server.seasons.list())[0]
      _ = rina.send(Server.seasons.update(id, Edit.of(season.details, season.details)))
      rina.send(Server.seasons.delete(Seen.of(season)))
    }

    expect look_alikes(rina, "Spring") == []
  })
}

test "every entry says which officer made it" with test_tabs {
  play(() => {
    (rina, admin) = (officer(), signed_in("admin"))
    join_as_eve("rina")
    admin.send(Server.people.set_role(id_of(admin, "eve"), :officer))
    _ = (add_fisher(rina, "Karim"), add_fisher(signed_in("eve"), "Mala"))
    signatures = admin.open_tab("/record").texts(css(".record small"))
    expect signatures.map(it => Text(it.cut(' ').0)) == ["eve@example.com", "rina@example.com"]
  })
}
