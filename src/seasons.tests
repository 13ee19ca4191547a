import test_tabs { css }
import server/scenarios { TestClient }
import ../share/calendar { in_march }
import ./closures { type_days }
import ./main { play }
import ./record
import ./stretches { officer }

with scenarios

pub fn add_season(officer: TestClient, first: Int, last: Int, stock_kg: Kilograms) -> Text {
  officer.send(Server.seasons.add(SeasonDetails {
    name: "Spring",
    days: in_march(first, last),
    stock_kg,
  }))
}

test "an officer adds a season, corrects its stock and deletes it" with test_tabs {
  play(() => {
    tab = officer().open_tab("/rice")
    tab.click("Add a season")
    tab.type("Name", "Jatka")
    tab.type("Rice in stock (kg)", "12.5")
    type_days(tab, "2027-03-01", "2028-03-01")
    tab.click("Add")
    expect tab.has_text(css("dialog form"), "whole")
    tab.type("Rice in stock (kg)", "1200")
    tab.click("Add")
    expect tab.has_text(css("dialog form"), "A season can be up to 366 days long.")
    tab.type("Last day", "2028-02-29")
    tab.click("Add")
    expect tab.texts(css(".stats dd")) == ["1,200 kg", "0 kg", "1,200 kg", "0 of 0", "0"]
    expect tab.is_visible("Nobody has lost a day in this season, so no rice is shared out.")

    tab.click("Edit")
    tab.type("Rice in stock (kg)", "900")
    tab.click("Save")
    expect tab.is_visible("900 kg")
    tab.click("Delete")
    tab.click("Delete it")
    expect tab.is_visible("There are no seasons yet.")
  })
}

test "no day is in two seasons" {
  play(() => {
    rina = officer()
    _ = add_season(rina, 5, 10, 100)
    expect add_season(rina, 10, 12, 100) fails e
      and e.message.starts_with("Some of those days are in Spring.")
    id = add_season(rina, 11, 12, 100)
    later = copy rina.send(Server.seasons.list())[0].details
    expect later.days == in_march(11, 12)
    longer = Edit.of(later, SeasonDetails { ..later, days: in_march(1, 12) })
    expect rina.send(Server.seasons.update(id, longer)) fails e and e.kind is :invalid
  })
}

const rate_field = "Advance rate (kg for each day lost)"

test "a season's advance rate is 0 until it's set, and is recorded" with test_tabs {
  play(() => {
    rina = officer()
    tab = rina.open_tab("/rice/{add_season(rina, 1, 31, 100)}")
    tab.click("Edit")
    expect tab.value(rate_field) == "0.0"
    for rate in ["-1", "1.25", "100.1"] {
      tab.type(rate_field, rate)
      tab.click("Save")
      expect tab.attribute(rate_field, "aria-invalid") == "true"
      expect rina.send(Server.seasons.list())[0].details.advance_rate == 0
    }

    tab.type(rate_field, "1.5")
    tab.click("Save")
    entry = copy rina.send(Server.record.page(none)).lines[0]
    expect entry.was == "Spring, 1 Mar 2027 to 31 Mar 2027, with 100 kg and no advances"
    expect entry.is_now.ends_with("with 100 kg and advances of 1.5 kg for each day lost")
  })
}

test "the server takes only a rate from 0 to 100, with one decimal at most" {
  play(() => {
    rina = officer()
    for (rate, status) in [("-1", 400), ("1.25", 400), ("100.1", 400), ("100", 200)] {
      days = `{"first":"2027-03-01","last":"2027-03-31"}`
      details = "\{\"name\":\"Spring\",\"days\":{days},\"stock_kg\":100,\"advance_rate\":{rate}}"
      expect rina.post("/_calls/seasons/add", "\{\"details\":{details}}").status() == status
    }
  })
}
