import test_tabs { css }
import server/scenarios { TestClient }
import ../share/calendar { in_march }
import ./closures { type_days }
import ./main { play }
import ./stretches { officer }

with scenarios

pub fn add_season(officer: TestClient, first: Int, last: Int, stock_kg: Kilograms) -> Text {
  officer.send(Server.seasons.add(SeasonDetails {
    name: "Spring",
    days: in_march(first, last),
    stock_kg,
  }))
}

test "an officer adds a season, corrects its stock and deletes it" with test_tabs {
  play(() => {
    tab = officer().open_tab("/rice")
    tab.click("Add a season")
    tab.type("Name", "Jatka")
    tab.type("Rice in stock (kg)", "12.5")
    type_days(tab, "2027-03-01", "2028-03-01")
    tab.click("Add")
    expect tab.has_text(css("dialog form"), "whole")
    tab.type("Rice in stock (kg)", "1200")
    tab.click("Add")
    expect tab.has_text(css("dialog form"), "A season can be up to 366 days long.")
    tab.type("Last day", "2028-02-29")
    tab.click("Add")
    expect tab.texts(css(".stats dd")) == ["1,200 kg", "0 of 0", "0"]
    expect tab.is_visible("Nobody has lost a day in this season, so no rice is shared out.")

    tab.click("Edit")
    tab.type("Rice in stock (kg)", "900")
    tab.click("Save")
    expect tab.is_visible("900 kg")
    tab.click("Delete")
    tab.click("Delete it")
    expect tab.is_visible("There are no seasons yet.")
  })
}

test "no day is in two seasons" {
  play(() => {
    rina = officer()
    _ = add_season(rina, 5, 10, 100)
    expect add_season(rina, 10, 12, 100) fails e
      and e.message.starts_with("Some of those days are in Spring.")
    id = add_season(rina, 11, 12, 100)
    later = copy rina.send(Server.seasons.list())[0].details
    expect later.days == in_march(11, 12)
    longer = Edit.of(later, SeasonDetails { ..later, days: in_march(1, 12) })
    expect rina.send(Server.seasons.update(id, longer)) fails e and e.kind is :invalid
  })
}
