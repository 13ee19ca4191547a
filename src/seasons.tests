import test_tabs { css }
import time { Date }
import server/scenarios { TestClient }
import ../share/calendar { april, in_march, march }
import ../share/closing { Closure, closure }
import ./closures { type_days }
import ./cooperative { Cooperative, ban, before_any_closure, wait_days }
import ./main { play }
import ./record
import ./stretches { officer }

with scenarios

pub fn add_season(officer: TestClient, first: Int, last: Int, stock_kg: Kilograms) -> Text {
  officer.send(Server.seasons.add(SeasonDetails {
    name: "Spring",
    days: in_march(first, last),
    stock_kg,
  }))
}

test "an officer adds a season, corrects its stock and deletes it" with test_tabs {
  play(() => {
    tab = officer().open_tab("/rice")
    tab.click("Add a season")
    tab.type("Name", "Jatka")
    tab.type("Rice in stock (kg)", "12.5")
    type_days(tab, "2027-03-01", "2028-03-01")
    tab.click("Add")
    expect tab.has_text(css("dialog form"), "whole")
    tab.type("Rice in stock (kg)", "1200")
    tab.click("Add")
    expect tab.has_text(css("dialog form"), "A season can be up to 366 days long.")
    tab.type("Last day", "2028-02-29")
    tab.click("Add")
    expect tab.texts(css(".stats dd")) == ["1,200 kg", "0 kg", "1,200 kg", "0 of 0", "0"]
    expect tab.is_visible("Nobody has lost a day in this season, so no rice is shared out.")

    tab.click("Edit")
    tab.type("Rice in stock (kg)", "900")
    tab.click("Save")
    expect tab.is_visible("900 kg")
    tab.click("Delete")
    tab.click("Delete it")
    expect tab.is_visible("There are no seasons yet.")
  })
}

test "no day is in two seasons" {
  play(() => {
    rina = officer()
    _ = add_season(rina, 5, 10, 100)
    expect add_season(rina, 10, 12, 100) fails e
      and e.message.starts_with("Some of those days are in Spring.")
    id = add_season(rina, 11, 12, 100)
    later = copy rina.send(Server.seasons.list())[0].details
    expect later.days == in_march(11, 12)
    longer = Edit.of(later, SeasonDetails { ..later, days: in_march(1, 12) })
    expect rina.send(Server.seasons.update(id, longer)) fails e and e.kind is :invalid
  })
}

const rate_field = "Advance rate (kg for each day lost)"

test "a season's advance rate is 0 until it's set, and is recorded" with test_tabs {
  play(() => {
    rina = officer()
    tab = rina.open_tab("/rice/{add_season(rina, 1, 31, 100)}")
    tab.click("Edit")
    expect tab.value(rate_field) == "0.0"
    for rate in ["-1", "1.25", "100.1"] {
      tab.type(rate_field, rate)
      tab.click("Save")
      expect tab.attribute(rate_field, "aria-invalid") == "true"
      expect rina.send(Server.seasons.list())[0].details.advance_rate == 0
    }

    tab.type(rate_field, "1.5")
    tab.click("Save")
    entry = copy rina.send(Server.record.page(none)).lines[0]
    expect entry.was == "Spring, 1 Mar 2027 to 31 Mar 2027, with 100 kg and no advances"
    expect entry.is_now.ends_with("with 100 kg and advances of 1.5 kg for each day lost")
  })
}

test "the server takes only a rate from 0 to 100, with one decimal at most" {
  play(() => {
    rina = officer()
    for (rate, status) in [("-1", 400), ("1.25", 400), ("100.1", 400), ("100", 200)] {
      days = `{"first":"2027-03-01","last":"2027-03-31"}`
      details = "\{\"name\":\"Spring\",\"days\":{days},\"stock_kg\":100,\"advance_rate\":{rate}}"
      expect rina.post("/_calls/seasons/add", "\{\"details\":{details}}").status() == status
    }
  })
}

// ## Changing a season's dates after advances

fn march_1_to(last: Date) -> Period { Period { first: march(1), last } }

// It has 200 kg and a rate of 2. Ann loses April 1 to 10, and Bo those days and March 1 to 10.
// Today is April 10.
fn march_and_april() -> Cooperative {
  var it = before_any_closure(2, 200, [:bo])
  _ = it.rina.send(it.changing(2, 200, days: march_1_to(april(30))))
  it.close(:bo, 1, 10)
  days = Period { first: april(1), last: april(10) }
  for _, id in it.stretch_ids {
    it.rina.send(Server.closures.declare(Closure { ..closure(id, :one_stretch, 1, 10), days }))
  }

  it.wait_until_april()
  wait_days(9)
  expect it.rina.send(Server.closures.today()) == april(10) and it.shares() == [67, 133]
  it
}

test "a season can't be cut back so far that its days no longer earn an advance" {
  play(() => {
    it = march_and_april()
    it.give(:ann, 20)
    (sheet, entries) = (it.sheet(), it.rina.send(Server.record.page(none)))
    for cut in [
      it.changing(2, 100, days: in_march(1, 31)),
      it.changing(2, 200, days: march_1_to(april(9))),
    ] {
      expect it.rina.send(cut) fails e and e.message.starts_with("Ann (roll no. 1) ")
    }

    expect it.sheet() == sheet and it.rina.send(Server.record.page(none)) == entries
    expect sheet.figures.season.details.stock_kg == 200 and it.balances() == [47, 133]
  })
}

test "a season's dates can change if whoever loses days by it keeps enough" {
  play(() => {
    it = march_and_april()
    it.give(:ann, 20)
    _ = it.rina.send(it.changing(2, 200, days: Period { first: april(1), last: april(10) }))
    expect it.balances() == [80, 100]

    // Ann is then past the rate, but not because of the dates.
    _ = it.rina.send(it.changing(1, 200))
    _ = it.rina.send(it.changing(1, 200, days: Period { first: april(1), last: april(30) }))
    expect it.sheet().figures.season.details.days.last == april(30)
  })
}

test "a cut may leave just the days that a fisher's advances need" {
  play(() => {
    it = march_and_april()
    cut = it.changing(2, 100, days: in_march(1, 31))
    it.give(:bo, 20)
    it.give(:bo, 1)
    expect it.rina.send(cut) fails e and e.message.starts_with("Bo (roll no. 2) ")
    it.rina.send(it.undoing_advance(:bo, 1))
    _ = it.rina.send(cut)
    expect it.balances() == [0, 80]
  })
}

test "a cut is judged by the rate that's saved with it" {
  play(() => {
    it = march_and_april()
    it.give(:ann, 18)
    expect it.rina.send(it.changing(1.9, 200, days: march_1_to(april(9)))) fails e
      and e.message.contains("only 17 kg")
    _ = it.rina.send(it.changing(3.6, 200, days: march_1_to(april(5))))
  })
}

test "the form names the first on the roll whose advances a cut would leave unearned"
    with test_tabs {
  play(() => {
    it = march_and_april()
    it.give(:bo, 40)
    it.give(:ann, 20)
    tab = it.open_sheet()
    tab.click("Edit")
    tab.type("Last day", "2027-04-09")
    tab.click("Save")
    expect tab.has_text(
      css("dialog form"),
      "Ann (roll no. 1) has been advanced 20 kg, but with those dates their lost days would earn only 18 kg.",
    )
  })
}

test "lost days that are still to come count when the dates change" {
  play(() => {
    it = ban(1.5)
    it.give(:ann, 7)
    expect it.rina.send(it.changing(1.5, days: in_march(7, 31))) fails e
      and e.message.ends_with("their lost days would earn only 6 kg.")
    _ = it.rina.send(it.changing(1.5, days: in_march(6, 31)))
    expect it.shares() == [25, 75, 0] and it.balances() == [18, 75, 0]
    expect it.may_have() == [0, 0, 0]
  })
}

test "a change is refused for its stock first, then for an overlap, and then for a fisher's days" {
  play(() => {
    it = ban(1.5)
    it.give(:ann, 7)
    days = Period { first: april(1), last: april(30) }
    _ = it.rina.send(Server.seasons.add(SeasonDetails { name: "April", days, stock_kg: 100 }))
    into_april = Period { first: march(7), last: april(1) }
    expect it.rina.send(it.changing(1.5, 6, days: into_april)) fails e
      and e.message.starts_with("7 kg have been advanced")
    expect it.rina.send(it.changing(1.5, 100, days: into_april)) fails e
      and e.message.starts_with("Some of those days are in April.")
    expect it.rina.send(it.changing(1.5, 100, days: in_march(7, 31))) fails e
      and e.message.starts_with("Ann (roll no. 1) has been advanced 7 kg")
  })
}

// README.md gives officers this limit.
test "a closure that's withdrawn frees the dates, and the record shows each step" {
  play(() => {
    it = ban(1.5)
    it.give(:ann, 7)
    anns = it.rina.send(Server.closures.list())
        .first_where(notice => notice.closure.stretch_id == it.stretch_id("Ann"))
      else panic("her stretch is closed")
    it.rina.send(Server.closures.withdraw(Seen.of(anns)))
    _ = it.rina.send(it.changing(1.5, days: in_march(11, 31)))
    it.close(:ann, 1, 10)
    expect it.last_entries(3) == ["Withdrew a closure", "Changed a season", "Declared a closure"]
    expect it.shares() == [0, 100, 0] and it.balances() == [0, 93, 0]
  })
}
