import calls { Edit, ExportCall }
import tasks
import test_tabs { BrowserTab, css }
import time { Date }
import server/scenarios { TestClient, becomes_true, kill, move_clock, start, wait }
import ../share/calendar { Period, april, day_of_2027, in_march, march }
import ../share/closing { Closure, closure }
import ./account { signed_in }
import ./closures
import ./cooperative {
  Ban, Who, ban, before_any_closure, favoured_by_rounding, late_closure, twelfth_of_march,
  wait_days,
}
import ./fishers { add_fisher, enrolled, remove_fisher }
import ./main { play }
import ./rice { Sheet, column }
import ./seasons { SeasonDetails }

with scenarios

test "advances through a season, and settling up" {
  play(() => {
    var it = ban(0)
    expect it.shares() == [33, 67, 0] and it.may_have() == [0, 0, 0]
    expect it.give(:ann, 1) fails e and e.message == "Ann may have 0 kg now."
    _ = it.rina.send(it.changing(1.5))
    expect it.may_have() == [7, 7, 0]
    for typed in ["8", "0", "2.5", "-1", "", "seven", "99999999999999999999"] {
      expect it.rina.send(it.giving(:ann, typed)) fails e and e.message.contains("up to 7 kg now")
    }

    expect it.give(:chitra, 1) fails e and e.message == "Chitra may have 0 kg now."
    it.give(:ann, 4)
    it.give(:ann, 3)
    expect it.may_have() == [0, 7, 0]
    wait_days(7)
    expect it.may_have() == [8, 18, 0]
    it.give(:ann, 8)
    it.give(:bo, 18)

    it.wait_until_april()
    it.rina.send(it.finishing())
    expect it.shares() == [33, 67, 0]
      and it.balances() == [18, 49, 0]
      and it.may_have() == [0, 0, 0]
    for late in [it.giving(:bo, "1"), it.undoing(:bo, 0)] {
      expect it.rina.send(late) fails e and e.message.contains("These shares are final")
    }

    it.rina.send(it.reopening())
    kill()
    start([])
    expect it.history(:ann).given.map(given => (Int(given.day.day), given.kg))
      == [(5, 4), (5, 3), (12, 8)]
    expect it.advanced() == [15, 18, 0]
    it.rina.send(it.finishing())
    it.rina.send(it.collecting(:ann))
    it.rina.send(it.collecting(:bo))
    expect it.last_entries(2)
      == ["Handed 18 kg to Ann (roll no. 1)", "Handed 49 kg to Bo (roll no. 2)"]
    expect it.rina.send(it.reopening()) fails e and e.message.contains("has been collected")
  })
}

test "a day counts towards an advance from midnight in Bangladesh" {
  play(() => {
    it = ban(1.5)
    wait(8h + 50m)
    expect it.may_have() == [7, 7, 0] and it.give(:ann, 9) fails _
    wait(10m)
    expect it.may_have() == [9, 9, 0]
    it.give(:ann, 9)
    expect it.history(:ann).given[0].day.day == 6

    // Nobody is asked to give any back.
    _ = it.rina.send(it.changing(0.5))
    expect it.may_have() == [0, 3, 0] and it.balances() == [24, 67, 0]
  })
}

test "after a late closure, what one fisher has had over their share comes out of the others'" {
  play(() => {
    var it = late_closure(bo_takes: 20)
    expect it.shares() == [17, 33, 50] and it.balances() == [0, 7, 40]
    expect it.give(:bo, 8) fails e and e.message.contains("up to 7 kg now")
    it.give(:chitra, 40)
    expect it.balances() == [0, 7, 0]

    it.wait_until_april()
    it.rina.send(it.finishing())
    for who in [Who.ann, :chitra] {
      expect it.rina.send(it.collecting(who)) fails e and e.message.ends_with("no rice to collect.")
    }

    it.rina.send(it.collecting(:bo))
    expect it.last_entries(1) == ["Handed 7 kg to Bo (roll no. 2)"]
  })
}

test "fishers are set aside in turn" {
  play(() => { expect late_closure(bo_takes: 30).balances() == [0, 0, 37] })
}

test "a fisher whose share is 0 can collect a kilogram that the rounding gives them" {
  play(() => {
    var it = favoured_by_rounding()
    expect it.shares() == [11, 9, 0, 8] and it.balances() == [9, 7, 1, 0]
    it.wait_until_april()
    it.rina.send(it.finishing())
    it.rina.send(it.collecting(:chitra))
    expect it.last_entries(1) == ["Handed 1 kg to Chitra (roll no. 3)"]
  })
}

test "any one advance can be undone, and the record has each" {
  play(() => {
    it = ban(1.5)
    for kg in [1, 2, 3] { it.give(:ann, kg) }
    wait_days(1)
    it.rina.send(it.undoing(:ann, 1))
    expect it.history(:ann).given.map(given => given.kg) == [1, 3] and it.may_have() == [5, 9, 0]
    expect it.last_entries(2) == [
      "Advanced 3 kg to Ann (roll no. 1)",
      "Undid the advance of 2 kg to Ann (roll no. 1) on 5 Mar 2027",
    ]

    lines = it.rina.send(Server.record.page(none)).lines
    expect lines[..2].all(line => line.is_now == "March, 1 Mar 2027 to 31 Mar 2027")
    expect it.rina.send(Server.advances.undo(Seen.of(it.history(:ann).tally), 2)) fails e
      and e.kind is :not_found
  })
}

test "an advance holds the stock, its season and its fisher in place until it's undone" {
  play(() => {
    it = ban(10)
    it.give(:ann, 33)
    expect it.rina.send(it.changing(10, stock_kg: 32)) fails e
      and e.message.starts_with("33 kg have been advanced")
    _ = it.rina.send(it.changing(10, stock_kg: 33))
    expect it.shares() == [11, 22, 0] and it.balances() == [0, 0, 0]

    _ = it.rina.send(it.changing(10, stock_kg: 100))
    it.withdraw_closures_and_anns_permit()
    expect it.shares() == [0, 0, 0] and it.balances() == [0, 0, 0] and it.advanced() == [33, 0, 0]
    deleting = Server.seasons.delete(Seen.of(it.sheet().figures.season))
    expect it.rina.send(deleting) fails e and e.message.contains("has been advanced")
    expect remove_fisher(it.rina, it.fisher_ids[0]) fails e
      and e.message.contains("has had an advance")

    it.rina.send(it.undoing(:ann, 0))
    if each(true, false) { remove_fisher(it.rina, it.fisher_ids[0]) }
    it.rina.send(deleting)
    expect it.rina.send(Server.seasons.list()).is_empty()
  })
}

test "an advance in one season has no bearing on another" {
  play(() => {
    it = ban(10)
    it.give(:ann, 33)
    days = Period { first: day_of_2027(4, 1), last: day_of_2027(4, 30) }
    april = SeasonDetails { name: "April", days, stock_kg: 50 }
    id = it.rina.send(Server.seasons.add(april))
    _ = it.rina.send(Server.seasons.update(id, Edit.of(april, SeasonDetails {
      ..april,
      stock_kg: 5,
    })))

    sheet = it.rina.send(Server.rice.sheet(id))
    expect sheet.rows.all(row => row.advanced_kg == 0)
    it.rina.send(Server.seasons.delete(Seen.of(sheet.figures.season)))
    expect it.advanced() == [33, 0, 0]
  })
}

// ## Advances that are entered late

test "the most for an earlier day is what had been earned by then and not yet had" {
  play(() => {
    it = twelfth_of_march()
    expect it.may_have() == [15, 18, 0]
    for typed in ["8", "0", "2.5", ""] {
      expect it.refusal(:ann, typed, march(5))
        .starts_with("Ann may have up to 7 kg for 5 Mar 2027.")
    }

    it.enter(:ann, 4, march(3))
    expect it.refusal(:ann, "4", march(5)).contains("up to 3 kg for 5 Mar 2027")
    it.enter(:ann, 3, march(5))
    expect it.refusal(:ann, "1", march(5)) == "Ann may have 0 kg for 5 Mar 2027."
    expect it.listed(:ann) == [(4, 3), (3, 5)]
  })
}

test "an advance can be for any day from the first that was lost until today" {
  play(() => {
    it = twelfth_of_march()
    expect it.refusal(:ann, "1", march(13)) == "The day can't be after today."
    expect it.refusal(:ann, "1", day_of_2027(2, 28)) == "Ann may have 0 kg for 28 Feb 2027."
    expect it.refusal(:ann, "2", march(1)).contains("up to 1 kg for 1 Mar 2027")
    it.enter(:ann, 1, march(1))
    expect it.refusal(:ann, "15", march(12)).contains("up to 14 kg now")
    it.enter(:ann, 14, march(12))
    expect it.last_entries(2) == [
      "Advanced 1 kg to Ann (roll no. 1), handed over on 1 Mar 2027",
      "Advanced 14 kg to Ann (roll no. 1)",
    ]
  })
}

test "a slip in the year is refused" {
  play(() => {
    it = twelfth_of_march()
    for year in [1, 27, 2026, 2072, 9999] {
      day = Date.of(year, 3, 5) else panic("that's a date")
      expect it.refusal(:ann, "1", day).contains(if year < 2027 { "0 kg" } else { "after today" })
    }
  })
}

test "a day can be chosen from midnight in Bangladesh" {
  play(() => {
    it = ban(1.5)
    wait(8h + 50m)
    expect it.refusal(:ann, "1", march(6)) == "The day can't be after today."
    wait(10m)
    it.enter(:ann, 9, march(6))
  })
}

test "if the server's clock is put back, advances keep their days and more can be given" {
  play(() => {
    it = twelfth_of_march()
    it.give(:ann, 3)
    move_clock(-168h)
    expect it.may_have() == [4, 7, 0] and it.give(:ann, 5) fails _
    it.give(:ann, 4)
    expect it.listed(:ann) == [(4, 5), (3, 12)]
    it.rina.send(it.undoing(:ann, 0))
    expect it.listed(:ann) == [(3, 12)]
  })
}

test "after the season, an advance can be entered for one of its days until the shares are final" {
  play(() => {
    var it = twelfth_of_march()
    it.wait_until_april()
    wait_days(1)
    expect it.rina.send(Server.closures.today()) == day_of_2027(4, 2)
    it.enter(:bo, 30, march(20))
    it.rina.send(it.finishing())
    expect it.balances() == [33, 37, 0]
    expect it.refusal(:ann, "1", march(5)).contains("These shares are final")
  })
}

test "working backwards through the days doesn't get round the rate" {
  play(() => {
    it = twelfth_of_march()
    it.give(:ann, 10)
    expect it.refusal(:ann, "7", march(5)).contains("up to 5 kg for 5 Mar 2027")
    it.enter(:ann, 5, march(5))
    expect it.refusal(:ann, "1", march(4)) == "Ann may have 0 kg for 4 Mar 2027."
  })
}

test "a boat's list that comes in late can be entered while the rate is raised" {
  play(() => {
    it = twelfth_of_march()
    it.give(:ann, 15)
    expect it.refusal(:ann, "7", march(5)) == "Ann may have 0 kg for 5 Mar 2027."
    _ = it.rina.send(it.changing(2.2))
    it.enter(:ann, 7, march(5))
    _ = it.rina.send(it.changing(1.5))
    expect it.balances() == [11, 67, 0]
      and it.last_entries(3) == [
        "Changed a season",
        "Advanced 7 kg to Ann (roll no. 1), handed over on 5 Mar 2027",
        "Changed a season",
      ]
  })
}

test "an advance for an earlier day can't take more than the balance" {
  play(() => {
    it = ban(10)
    expect it.refusal(:ann, "40", march(4)).contains("up to 33 kg for 4 Mar 2027")
    it.enter(:ann, 33, march(4))
    expect it.balances() == [0, 67, 0]
  })
}

test "advances of later days don't count against an earlier one's" {
  play(() => {
    it = twelfth_of_march()
    it.enter(:ann, 7, march(5))
    it.enter(:ann, 4, march(3))
    expect it.listed(:ann) == [(4, 3), (7, 5)] and it.may_have() == [4, 18, 0]
  })
}

test "an advance's day makes no difference to a share or a balance, even in a shortfall" {
  play(() => {
    it = ban(10)
    it.enter(:ann, 33, march(each(4, 5)))
    it.enter(:bo, 20, march(each(2, 5)))
    it.close(:chitra, 2, 31)
    expect it.shares() == [17, 33, 50] and it.balances() == [0, 7, 40]
  })
}

// ## Two desks

fn Ban.expect_stale(self, press: ExportCall<()>) {
  before = @sheet()
  expect signed_in("admin").send(press) fails e and e.message.contains("changed")
  expect @sheet() == before
}

test "a handover from a screen that's behind is refused only if that fisher's advances changed" {
  play(() => {
    it = ban(1.5)
    (to_ann, to_bo) = (it.giving(:ann, "3"), it.giving(:bo, "7"))
    it.give(:ann, 3)
    it.close(:chitra, 30, 31)
    it.expect_stale(to_ann)
    signed_in("admin").send(to_bo)
    expect it.may_have() == [4, 0, 0]

    it.rina.send(it.undoing(:ann, 0))
    it.expect_stale(to_ann)
  })
}

test "a second desk that has missed an advance for one day can't enter one for another" {
  play(() => {
    it = twelfth_of_march()
    unaware = it.giving(:ann, "3", :chosen(march(8)))
    it.enter(:ann, 3, march(5))
    expect signed_in("admin").send(unaware) fails e
      and e.message.starts_with("Ann's advances have changed")
    expect it.listed(:ann) == [(3, 5)]
  })
}

test "a late Undo leaves a newer advance alone" {
  play(() => {
    it = ban(1.5)
    it.give(:ann, 3)
    undoing = it.undoing(:ann, 0)
    it.rina.send(undoing)
    it.give(:ann, 3)
    it.expect_stale(undoing)

    // The advance that this one means is still there, but another has been given since.
    unaware = it.undoing(:ann, 0)
    it.give(:ann, 1)
    it.expect_stale(unaware)
  })
}

test "Make final, Reopen and Hand over are refused from a screen that has missed an advance" {
  play(() => {
    var it = ban(1.5)
    it.give(:ann, 3)
    it.wait_until_april()
    finishing = it.finishing()
    it.give(:bo, 1)
    it.expect_stale(finishing)

    // Ann's advances come to the same afterwards.
    it.rina.send(it.finishing())
    (reopening, collecting) = (it.reopening(), it.collecting(:ann))
    it.rina.send(reopening)
    unaware = it.finishing()
    it.rina.send(it.undoing(:ann, 0))
    it.give(:ann, 3)
    it.expect_stale(unaware)
    it.rina.send(it.finishing())
    it.expect_stale(reopening)
    it.expect_stale(collecting)
  })
}

test "of two officers who advance to one fisher at once, just one does" {
  play(() => {
    it = ban(1.5)
    it.race(it.giving(:ann, "3"), it.giving(:ann, "4"), rina_won => {
      expect it.advanced() == [if rina_won { 3 } else { 4 }, 0, 0]
    })
  })
}

test "if one officer gives an advance as another makes the shares final, just one of them succeeds" {
  play(() => {
    var it = ban(1.5)
    it.wait_until_april()
    it.race(it.giving(:ann, "3"), it.finishing(), rina_won => {
      expect it.sheet().figures.season.is_final != rina_won
      expect it.balances() == [if rina_won { 30 } else { 33 }, 67, 0]
    })
  })
}

// ## Changing a season's dates

fn march_1_to(last: Date) -> Period { Period { first: march(1), last } }

// It has 200 kg and a rate of 2. Ann loses April 1 to 10, and Bo those days and March 1 to 10.
// Today is April 10.
fn march_and_april() -> Ban {
  var it = before_any_closure(2, 200, ["Bo"])
  _ = it.rina.send(it.changing(2, 200, days: march_1_to(april(30))))
  it.close(:bo, 1, 10)
  days = Period { first: april(1), last: april(10) }
  for id in it.stretch_ids {
    it.rina.send(Server.closures.declare(Closure { ..closure(id, :one_stretch, 1, 10), days }))
  }

  it.wait_until_april()
  wait_days(9)
  expect it.rina.send(Server.closures.today()) == april(10) and it.shares() == [67, 133]
  it
}

test "a season can't be cut back so far that its days no longer earn an advance" {
  play(() => {
    it = march_and_april()
    it.give(:ann, 20)
    (sheet, entries) = (it.sheet(), it.rina.send(Server.record.page(none)))
    for cut in [
      it.changing(2, 100, days: in_march(1, 31)),
      it.changing(2, 200, days: march_1_to(april(9))),
    ] {
      expect it.rina.send(cut) fails e and e.message.starts_with("Ann (roll no. 1) ")
    }

    expect it.sheet() == sheet and it.rina.send(Server.record.page(none)) == entries
    expect sheet.figures.season.details.stock_kg == 200 and it.balances() == [47, 133]
  })
}

test "a season's dates can change if whoever loses days by it keeps enough" {
  play(() => {
    it = march_and_april()
    it.give(:ann, 20)
    _ = it.rina.send(it.changing(2, 200, days: Period { first: april(1), last: april(10) }))
    expect it.balances() == [80, 100]

    // Ann is then past the rate, but not because of the dates.
    _ = it.rina.send(it.changing(1, 200))
    _ = it.rina.send(it.changing(1, 200, days: Period { first: april(1), last: april(30) }))
    expect it.sheet().figures.season.details.days.last == april(30)
  })
}

test "a cut may leave just the days that a fisher's advances need" {
  play(() => {
    it = march_and_april()
    cut = it.changing(2, 100, days: in_march(1, 31))
    it.give(:bo, 20)
    it.give(:bo, 1)
    expect it.rina.send(cut) fails e and e.message.starts_with("Bo (roll no. 2) ")
    it.rina.send(it.undoing(:bo, 1))
    _ = it.rina.send(cut)
    expect it.balances() == [0, 80]
  })
}

test "a cut is judged by the rate that's saved with it" {
  play(() => {
    it = march_and_april()
    it.give(:ann, 18)
    expect it.rina.send(it.changing(1.9, 200, days: march_1_to(april(9)))) fails e
      and e.message.contains("only 17 kg")
    _ = it.rina.send(it.changing(3.6, 200, days: march_1_to(april(5))))
  })
}

test "the form names the first on the roll whose advances a cut would leave unearned"
    with test_tabs {
  play(() => {
    it = march_and_april()
    it.give(:bo, 40)
    it.give(:ann, 20)
    tab = it.open_sheet()
    tab.click("Edit")
    tab.type("Last day", "2027-04-09")
    tab.click("Save")
    expect tab.has_text(
      css("dialog form"),
      "Ann (roll no. 1) has been advanced 20 kg, but with those dates their lost days would earn only 18 kg.",
    )
  })
}

test "if one officer gives an advance as another cuts off its days, just one of them succeeds" {
  play(() => {
    it = ban(1.5)
    it.race(it.giving(:ann, "7"), it.changing(1.5, days: in_march(11, 31)), rina_won => {
      ann = copy it.sheet().rows[0]
      expect (ann.advanced_kg, ann.days_lost) == if rina_won { (7, 10) } else { (0, 0) }
    })
  })
}

// ## The officers' sheet

// The rice that's been handed out, and the rice that's still in store.
fn totals(tab: BrowserTab) -> List<Text> { tab.texts(css(".stats dd"))[1..3].list() }

fn downloaded(tab: BrowserTab) -> List<Text> {
  tab.click("Download")
  tab.downloads()[0].text().replace(`"`, "").replace("\u{feff}", "").lines().map(line => Text(line))
}

test "the sheet shows advances and balances, and who may have some now" with test_tabs {
  play(() => {
    it = ban(1.5)
    it.give(:ann, 7)
    it.give(:bo, 2)
    tab = it.open_sheet()
    expect tab.has_text(css("hgroup"), "Advances of 1.5 kg for each day lost")
    expect totals(tab) == ["9 kg", "91 kg"] and tab.count(css(".over")) == 0
    expect column(tab, 6) == ["7", "2", "0"] and column(tab, 7) == ["26", "65", "0"]
    tab.click("Still to collect")
    expect column(tab, 1) == ["Bo"]
    expect downloaded(tab) == [
      "Roll no.,Name,Village,Days lost,Rice (kg),Advances (kg),Balance (kg),May have now (kg)",
      "1,Ann,Char Bhairabi,10,33,7,26,0",
      "2,Bo,Char Bhairabi,20,67,2,65,5",
      "3,Chitra,Char Bhairabi,0,0,0,0,0",
    ]

    it.give(:bo, 5)
    expect becomes_true(5s, () => tab.is_visible("Nobody may have an advance now."))
  })
}

test "the sheet marks who is over their share, and hands over only the balances" with test_tabs {
  play(() => {
    var it = late_closure(bo_takes: 20)
    it.give(:chitra, 40)
    it.wait_until_april()
    tab = it.open_sheet()
    expect tab.texts(css(".over")) == ["16 kg over"]
      and tab.has_text(css("tbody tr:first-child"), "over")
    tab.click("Make final")
    tab.click("Make them final")
    expect tab.is_visible("These shares are final. 0 of 7 kg collected.")
      and tab.is_visible("Reopen")
    expect totals(tab) == ["93 kg", "7 kg"]
      and tab.count(css("tbody button", text: "Hand over")) == 1
    tab.click("Still to collect")
    expect column(tab, 1) == ["Bo"]
    tab.click("Hand over 7 kg to Bo")
    expect totals(tab) == ["100 kg", "0 kg"] and not tab.is_visible("Reopen")
    expect downloaded(tab)[..3] == [
      "Roll no.,Name,Village,Days lost,Rice (kg),Advances (kg),Balance (kg),Collected",
      "1,Ann,Char Bhairabi,10,17,33,0,",
      "2,Bo,Char Bhairabi,20,33,20,7,2027-04-01",
    ]
  })
}

test "the sheet offers a kilogram that the rounding gives, and then marks it as over"
    with test_tabs {
  play(() => {
    var it = favoured_by_rounding()
    it.wait_until_april()
    it.rina.send(it.finishing())
    tab = it.open_sheet()
    tab.click("Still to collect")
    expect column(tab, 1) == ["Ann", "Bo", "Chitra"]
    tab.click("Still to collect")
    expect tab.texts(css(".over")) == ["3 kg over"]
    tab.click("Hand over 1 kg to Chitra")
    expect tab.texts(css(".over")) == ["1 kg over", "3 kg over"]
  })
}

test "if nobody lost a day, what wasn't advanced is still in store" with test_tabs {
  play(() => {
    it = ban(10)
    it.give(:ann, 33)
    it.withdraw_closures_and_anns_permit()
    tab = it.open_sheet()
    expect totals(tab) == ["33 kg", "67 kg"] and tab.texts(css(".over")) == ["33 kg over"]
  })
}

test "an officer hands over fewer kilograms and then the rest, and undoes a mistake"
    with test_tabs {
  play(() => {
    it = ban(1.5)
    tab = it.open_sheet()
    expect column(tab, 8) == ["Advance 7 kg", "Advance 7 kg", "0"]
    tab.click("Advance 7 kg to Ann")
    expect tab.is_visible("Roll no. 1 · Char Bhairabi")
    for typed in ["8", "0", "2.5"] {
      tab.type("Kilograms", typed)
      tab.click("Hand over")
      expect tab.has_text(css("dialog form"), "Ann may have up to 7 kg now.")
    }

    tab.type("Kilograms", "4")
    tab.click("Hand over")
    tab.click("Advance 3 kg to Ann")
    tab.click("Hand over")
    expect column(tab, 8) == ["0", "Advance 7 kg", "0"] and totals(tab) == ["7 kg", "93 kg"]

    tab.click("Ann's advances, 7 kg")
    expect tab.texts(css("dialog li > div")) == ["4 kg on Mar 5, 2027", "3 kg on Mar 5, 2027"]
    tab.click("Undo 4 kg on Mar 5, 2027")
    tab.click("Undo it")
    expect tab.texts(css("dialog li > div")) == ["3 kg on Mar 5, 2027"]
    tab.click("Close")

    // Her own changes don't stop her next press.
    tab.click("Advance 4 kg to Ann")
    tab.click("Hand over")
    expect it.advanced() == [7, 0, 0]
  })
}

test "once the shares are final, the sheet lists advances but offers no change" with test_tabs {
  play(() => {
    var it = ban(1.5)
    it.wait_until_april()
    tab = it.open_sheet()
    tab.click("Advance 15 kg to Ann")
    tab.click("Hand over")
    tab.click("Make final")
    tab.click("Make them final")
    expect tab.is_visible("Hand over 18 kg to Ann") and tab.count(css(".advance")) == 0
    tab.click("Ann's advances, 15 kg")
    expect tab.texts(css("dialog li")) == ["15 kg on Apr 1, 2027"]
  })
}

test "a second desk is stopped by an advance that comes while its dialog is open" with test_tabs {
  play(() => {
    it = ban(1.5)
    tab = signed_in("admin").open_tab("/rice/{it.season_id}")
    tab.click("Advance 7 kg to Ann")
    tab.type("Kilograms", "3")
    it.give(:ann, 3)

    // The news may or may not have reached the screen.
    wait(each(0s, 5s))
    tab.click("Hand over")
    expect it.advanced() == [3, 0, 0] and tab.has_text(css("dialog form"), "changed")
    tab.click("Cancel")
    tab.click("Advance 7 kg to Bo")
    tab.click("Hand over")
    expect it.advanced() == [3, 7, 0]
  })
}

test "an advance whose reply is lost counts once, and isn't reported as refused" with test_tabs {
  play(() => {
    it = ban(1.5)
    tab = it.open_sheet()
    tab.click("Advance 7 kg to Ann")
    tab.type("Kilograms", "3")
    tab.set_network(:lost_reply(1))
    tab.click("Hand over")
    wait(45s)
    expect it.advanced() == [3, 0, 0] and totals(tab) == ["3 kg", "97 kg"]
    expect tab.count(css(".handover")) == 0 and not tab.has_text(css("body"), "changed")
  })
}

test "an Undo that's confirmed late leaves a newer advance alone" with test_tabs {
  play(() => {
    it = ban(1.5)
    it.give(:ann, 3)
    tab = signed_in("admin").open_tab("/rice/{it.season_id}")
    tab.click("Ann's advances, 3 kg")
    tab.click("Undo 3 kg on Mar 5, 2027")
    it.rina.send(it.undoing(:ann, 0))
    it.give(:ann, 3)
    if each(true, false) {
      tab.click("Undo it")
      expect tab.has_text(css("body"), "Ann's advances have changed since you saw them.")
    } else {
      // Once the news has reached the screen, the question is taken away.
      wait(5s)
      expect tab.has_text(css("body"), "This page changed before you could answer")
    }

    expect it.advanced() == [3, 0, 0]
  })
}

test "an open sheet moves on at midnight, but the amount in an open dialog doesn't" with test_tabs {
  play(() => {
    it = ban(1.5)
    wait(8h + 59m)
    tab = it.open_sheet()
    tab.click("Advance 7 kg to Ann")
    wait(70s)
    expect tab.has_text(css("dialog form"), "May have 9 kg now") and tab.value("Kilograms") == "7"
    expect tab.value("Day") == "2027-03-06"
    tab.click("Hand over")
    expect column(tab, 8) == ["Advance 2 kg", "Advance 9 kg", "0"] and it.listed(:ann) == [(7, 6)]
  })
}

test "a Day that's left alone is today, even on a screen that has had no signal since yesterday"
    with test_tabs {
  play(() => {
    it = ban(1.5)
    wait(8h + 59m)
    tab = it.open_sheet()
    tab.set_network(:offline)
    wait(70s)
    tab.click("Advance 7 kg to Ann")
    expect tab.value("Day") == "2027-03-05"
    tab.click("Hand over")
    tab.set_network(:ok)
    wait(30s)
    expect it.listed(:ann) == [(7, 6)]
  })
}

test "a Day that's been chosen stays at midnight, and isn't kept for the next advance"
    with test_tabs {
  play(() => {
    it = ban(1.5)
    wait(8h + 59m)
    tab = it.open_sheet()
    tab.click("Advance 7 kg to Ann")
    tab.type("Day", "2027-03-04")
    wait(70s)
    tab.type("Kilograms", "6")
    tab.click("Hand over")
    tab.click("Advance 3 kg to Ann")
    expect tab.value("Day") == "2027-03-06"
    tab.click("Hand over")
    expect it.listed(:ann) == [(6, 4), (3, 6)]
  })
}

fn hand_over(tab: BrowserTab, kg: Int, day: Str) {
  tab.type("Kilograms", "{kg}")
  tab.type("Day", day)
  tab.click("Hand over")
}

fn amounts(tab: BrowserTab) -> List<Text> { tab.texts(css(".amounts dt, .amounts dd")) }

test "an advance that's entered late has its own day, and the record has both days" with test_tabs {
  play(() => {
    it = twelfth_of_march()
    tab = it.open_sheet()
    tab.click("Advance 15 kg to Ann")
    expect tab.value("Day") == "2027-03-12"
    hand_over(tab, 7, "2027-03-05")
    if each(false, true) {
      kill()
      start([])
      tab.reload()
    }

    expect totals(tab) == ["7 kg", "93 kg"]
    expect amounts(it.ann.open_tab("/my-rice"))
      == ["Advance on Mar 5, 2027", "7 kg", "Balance", "26 kg", "May have now", "8 kg"]
    tab.click("Record")
    expect tab.texts(css(".record strong"))[0]
      == "Advanced 7 kg to Ann (roll no. 1), handed over on 5 Mar 2027"
    expect tab.texts(css(".record small"))[0].contains("Mar 12, 2027")
  })
}

test "the dialog refuses a day after today, no day, and too much for a day" with test_tabs {
  play(() => {
    it = twelfth_of_march()
    tab = it.open_sheet()
    tab.click("Advance 15 kg to Ann")
    for (kg, day, refusal) in [
      (1, "2027-03-13", "or earlier"),
      (1, "", "This is required."),
      (1, "2027-02-28", "Ann may have 0 kg for 28 Feb 2027."),
      (2, "2027-03-01", "Ann may have up to 1 kg for 1 Mar 2027."),
    ] {
      hand_over(tab, kg, day)
      expect tab.has_text(css("dialog form"), refusal) and it.listed(:ann).is_empty()
    }

    hand_over(tab, 1, "2027-03-01")
    expect it.listed(:ann) == [(1, 1)] and tab.count(css(".handover")) == 0
  })
}

test "advances are listed by day, and within a day in the order entered" with test_tabs {
  play(() => {
    it = twelfth_of_march()
    tab = it.open_sheet()
    tab.click("Advance 18 kg to Bo")
    tab.type("Kilograms", "5")
    tab.click("Hand over")
    tab.click("Advance 13 kg to Bo")
    hand_over(tab, 4, "2027-03-06")
    tab.click("Advance 9 kg to Bo")
    hand_over(tab, 2, "2027-03-06")
    expect amounts(it.rina.open_tab("/fishers/{it.fisher_ids[1]}")) == [
      "Advance on Mar 6, 2027", "4 kg", "Advance on Mar 6, 2027", "2 kg",
      "Advance on Mar 12, 2027", "5 kg", "Balance", "56 kg", "May have now", "7 kg",
    ]

    tab.click("Bo's advances, 11 kg")
    expect tab.texts(css("dialog li > div"))
      == ["4 kg on Mar 6, 2027", "2 kg on Mar 6, 2027", "5 kg on Mar 12, 2027"]
    tab.click(css("dialog li:first-child button"))
    tab.click("Undo it")
    expect tab.texts(css("dialog li > div")) == ["2 kg on Mar 6, 2027", "5 kg on Mar 12, 2027"]
    expect it.last_entries(1) == ["Undid the advance of 4 kg to Bo (roll no. 2) on 6 Mar 2027"]
  })
}

test "a second desk is stopped by an advance for another day" with test_tabs {
  play(() => {
    it = twelfth_of_march()
    tab = signed_in("admin").open_tab("/rice/{it.season_id}")
    tab.click("Advance 15 kg to Ann")
    it.enter(:ann, 3, march(5))
    hand_over(tab, 3, "2027-03-08")
    expect it.listed(:ann) == [(3, 5)] and tab.has_text(css("dialog form"), "changed")
  })
}

test "an advance can be typed in Bangla digits, in either language" with test_tabs {
  play(() => {
    it = twelfth_of_march()
    tab = it.open_sheet()
    if each(false, true) { tab.click("বাংলা (Bangla)") }
    tab.click(css("tbody tr:first-child .advance"))
    for typed in ["১৬", "০", "২.৫"] {
      tab.type("Kilograms", typed)
      tab.click("Hand over")
      expect tab.has_text(css("dialog form"), "up to 15 kg now") and it.advanced() == [0, 0, 0]
    }

    tab.type("Kilograms", "৭")
    tab.click("Hand over")
    expect it.advanced() == [7, 0, 0] and it.balances() == [26, 67, 0]
  })
}

type Digit = Int where 0 <= it <= 9
data Keystroke { digit: Digit, is_bangla: Bool }
type Keystrokes = List<Keystroke> where 1 <= it.size <= 3

test "an amount in any mix of digits counts as its number" (keys: Keystrokes) {
  set_time_limit(5m)
  var typed = "", kg = 0
  for key in keys {
    typed.push_char(
      (if key.is_bangla { "০১২৩৪৫৬৭৮৯" } else { "0123456789" }).chars.list()[key.digit]
    )
    kg = kg * 10 + key.digit
  }

  play(() => {
    it = before_any_closure(100, 1000, [])
    it.close(:ann, 1, 5)
    is_accepted = it.rina.post_call(it.giving(:ann, typed)).status() == 200
    expect is_accepted == (1 <= kg <= 500) and it.advanced() == [if is_accepted { kg } else { 0 }]
  })
}
