// Finding fishers on the roll and on a season's sheet.
import calls { Edit }
import test_tabs { BrowserTab, css }
import server/scenarios { TestClient, wait }
import ../share/closing { closure }
import ../share/waters { permit }
import ./closures
import ./cooperative { Cooperative, Who, ban, wait_past_march_10 }
import ./fishers { FisherDetails, add_fisher, remove_fisher }
import ./main { play }
import ./people
import ./permits
import ./reading { column, downloaded }
import ./seasons { add_season }
import ./sheet_calls { making_final, sheet_of }
import ./stretches { add_stretch, officer }

with scenarios

fn add_villager(rina: TestClient, village: Str) -> Text {
  rina.send(Server.fishers.add(FisherDetails { name: "Fisher", village, account_id: none }))
}

fn roll_numbers(tab: BrowserTab) -> List<Int> {
  column(tab, "Roll no.").filter_map(cell => cell.to_int())
}

const village_choice = "[popover] label"

// Ticks each village that the filter offers in turn, and returns who is then listed.
fn listed_by_village(tab: BrowserTab) -> List<List<Int>> {
  var lists = List<List<Int>>()
  tab.click("Filter by Village")
  for label in tab.texts(css(village_choice)) {
    tab.click(css(village_choice, text: label))
    lists.push(roll_numbers(tab))
    tab.click(css(village_choice, text: label))
  }

  tab.press("escape")
  lists
}

const villages: List<Text> = [
  "Harina",
  "Harina ",
  "harina",
  "Horina",
  "ন\u{9dc}ি\u{9df}া",
  "ন\u{9a1}\u{9bc}ি\u{9af}\u{9bc}া",
]

// A fisher of each of those villages has a final share of 10 kg. Returns the sheet's address.
fn settle_for_villagers(rina: TestClient) -> Text {
  for i, village in villages {
    stretch_id = add_stretch(rina, "Stretch {i}", none)
    rina.send(Server.permits.issue(add_villager(rina, village), permit([stretch_id], 1, 31)))
    rina.send(Server.closures.declare(closure(stretch_id, :one_stretch, 1, 10)))
  }

  id = add_season(rina, 1, 10, 60)
  wait_past_march_10()
  rina.send(making_final(sheet_of(rina, id)))
  "/rice/{id}"
}

test "the Village filter offers a village once, with all of its fishers" with test_tabs {
  play(() => {
    rina = officer()
    sheet = settle_for_villagers(rina)
    tab = rina.open_tab(each("/fishers", sheet))
    tab.click("Filter by Village")
    expect tab.texts(css(village_choice)) == ["Harina 3", "Horina 1", "{villages[4]} 2"]
    tab.press("escape")
    expect listed_by_village(tab) == [[1, 2, 3], [4], [5, 6]]
  })
}

test "a village's list keeps those who are still to collect" with test_tabs {
  play(() => {
    rina = officer()
    tab = rina.open_tab(settle_for_villagers(rina))
    tab.click("Still to collect")
    tab.click("Filter by Village")
    tab.click(css("{village_choice}:first-of-type"))
    tab.press("escape")
    for waiting in [[1, 2, 3].list(), [2, 3], [3]] {
      expect roll_numbers(tab) == waiting
      tab.click(css("tbody tr:first-child .collect"))
      wait(1s)
    }

    expect roll_numbers(tab) == [] and tab.is_visible("30 kg")

    // A village with nobody left to list is offered only while it's ticked.
    tab.click(css("button[popovertarget]", showing: "Village"))
    tab.click(css(village_choice, text: "Harina 0"))
    expect tab.texts(css(village_choice)) == ["Horina 1", "{villages[4]} 2"]
  })
}

fn Cooperative.set_village(self, who: Who, village: Str) {
  was = @rina.send(Server.fishers.one(@id_of(who))).details
  _ = @rina.send(Server.fishers.update(@id_of(who), Edit.of(was, FisherDetails { ..was, village })))
}

test "the sheet's filters add up, and the download ignores them" with test_tabs {
  play(() => {
    it = ban(1.5)
    it.set_village(:ann, "Harina")
    it.set_village(:bo, "harina ")
    it.set_village(:chitra, "")
    it.give(:ann, 7)
    tab = it.open_sheet()
    tab.click("Filter by Village")
    expect tab.texts(css(village_choice)) == ["Harina 2"]
    tab.click(css(village_choice))
    tab.press("escape")
    expect roll_numbers(tab) == [1, 2]
    tab.click("Still to collect")
    expect roll_numbers(tab) == [2]
    tab.type("Search", "Ann")
    expect roll_numbers(tab) == []

    expect downloaded(tab)[1..]
      == ["1,Ann,Harina,10,33,7,26,0", "2,Bo,harina ,20,67,0,67,7", "3,Chitra,,0,0,0,0,0"]
    file = copy tab.downloads()[0]
    expect file.name == "March (estimate).csv" and file.text().starts_with("\u{feff}")
  })
}

// Names of people or places. A bar ends each part, and a slash divides the ways of typing it.
table Name | parts: Str {
  harina   | "H/h|arina/ARINA"
  horina   | "H/h|orina"
  char     | "Char| /  /\u{a0}|A/a|lexander"
  sao      | "S|\u{e3}/a\u{303}/\u{c3}|o"
  naria    | "ন|\u{9dc}/\u{9a1}\u{9bc}|ি|\u{9df}/\u{9af}\u{9bc}|া"
  noakhali | "ন|\u{9cb}/\u{9c7}\u{9be}|\u{9df}/\u{9af}\u{9bc}|াখালী"
  gaurhi   | "গ|\u{9cc}/\u{9c7}\u{9d7}|\u{9dd}/\u{9a2}\u{9bc}|ী"
}

const stray_space = "/ /\u{a0}"

data Typing { name: Name, choices: u16 }

fn Typing.text(self) -> Text {
  var typed = "", left = Int(@choices)
  for part in "{@name.parts}|{stray_space}".split('|') {
    ways = part.split('/').list()
    typed.add(ways[left % ways.size])
    left /= ways.size
  }

  if left % 2 == 0 { typed } else { " {typed}" }
}

type Choices = List<u16> where 1 <= it.size <= 3

// Every name is typed in each of these ways. They all fit on one page of a table.
fn typings(ways: Choices) -> List<Typing> {
  ways.flat_map(choices => Name.all.map(name => Typing { name, choices }))
}

fn numbers_of(name: Name, roll: [Typing]) -> List<Int> {
  List.filled_by(roll.size, i => i + 1).filter(number => roll[number - 1].name == name)
}

fn roll_and_sheet(rina: TestClient) -> List<Text> {
  ["/fishers", "/rice/{add_season(rina, 1, 10, 60)}"]
}

test "however their village was typed, a fisher is listed with just their neighbours" (
  ways: Choices,
) with test_tabs {
  set_time_limit(5m)
  play(() => {
    (rina, roll) = (officer(), typings(ways))
    for village in roll.map(it => it.text()) + ["", " "] { _ = add_villager(rina, village) }
    for screen in roll_and_sheet(rina) {
      expect listed_by_village(rina.open_tab(screen)).sorted()
        == Name.all.map(name => numbers_of(name, roll))
    }
  })
}

test "a village stays chosen when the spelling that stood for it leaves the roll" with test_tabs {
  play(() => {
    rina = officer()
    ids = villages.map(village => add_villager(rina, village))
    tab = rina.open_tab("/fishers")
    tab.click("Filter by Village")
    tab.click(css(village_choice, text: "Harina 3"))
    for id in ids[..2] { remove_fisher(rina, id) }
    wait(5s)
    expect roll_numbers(tab) == [3]
  })
}

const mia: List<Text> = ["মি\u{9df}া", "মি\u{9af}\u{9bc}া"]

test "a search finds a Bangla name, whichever form of a letter was saved or typed" with test_tabs {
  play(() => {
    rina = officer()
    for name in ["করিম {mia[0]}", "রহিম {mia[1]}", "Ann"] { _ = add_fisher(rina, name) }
    for screen in roll_and_sheet(rina) {
      tab = rina.open_tab(screen)
      for typed in mia {
        tab.type("Search", typed)
        expect roll_numbers(tab) == [1, 2]

        // Rewriting the field would move the caret, and upset a phone's keyboard in mid-word.
        expect tab.value("Search") == typed
        tab.type("Search", "bhairabi {typed} ২")
        expect roll_numbers(tab) == [2]
      }

      tab.click("Reset")
      expect roll_numbers(tab) == [1, 2, 3] and tab.value("Search") == ""
    }
  })
}

test "a search for an account to link finds a Bangla name in either form" with test_tabs {
  play(() => {
    rina = officer()
    for i, name in mia {
      rina.send(Server.people.invite(name, "{i}@example.com", :member))
    }

    tab = rina.open_tab("/fishers")
    tab.click("Add a fisher")
    tab.type("Account", mia[each(0, 1)])
    expect tab.texts(css("[role=option]")).size == 2
  })
}

test "however a name or a village was saved, and however it's typed, a search finds just its fishers" (
  ways: Choices,
  choices: u16,
  is_village: Bool,
) with test_tabs {
  set_time_limit(5m)
  play(() => {
    (rina, roll) = (officer(), typings(ways))
    for saved in roll {
      _ = if is_village { add_villager(rina, saved.text()) } else { add_fisher(rina, saved.text()) }
    }

    for screen in roll_and_sheet(rina) {
      tab = rina.open_tab(screen)
      for name in Name.all {
        tab.type("Search", Typing { name, choices }.text())
        expect roll_numbers(tab) == numbers_of(name, roll)
      }
    }
  })
}
