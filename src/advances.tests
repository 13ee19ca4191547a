import calls { Edit }
import time { Date }
import server/scenarios { kill, move_clock, start, wait }
import ../share/calendar { Period, april, day_of_2027, march }
import ./closures
import ./cooperative { Who, ban, favoured_by_rounding, late_closure, twelfth_of_march, wait_days }
import ./fishers { remove_fisher }
import ./main { play }
import ./seasons { SeasonDetails }
import ./sheet_calls { reopening, sheet_of }

with scenarios

test "advances through a season, and settling up" {
  play(() => {
    var it = ban(0)
    expect it.shares() == [33, 67, 0] and it.may_have() == [0, 0, 0]
    expect it.give(:ann, 1) fails e and e.message == "Ann may have 0 kg now."
    _ = it.rina.send(it.changing(1.5))
    expect it.may_have() == [7, 7, 0]
    for typed in ["8", "0", "2.5", "-1", "", "seven", "99999999999999999999"] {
      expect it.rina.send(it.giving(:ann, typed)) fails e and e.message.contains("up to 7 kg now")
    }

    expect it.give(:chitra, 1) fails e and e.message == "Chitra may have 0 kg now."
    it.give(:ann, 4)
    it.give(:ann, 3)
    expect it.may_have() == [0, 7, 0]
    wait_days(7)
    expect it.may_have() == [8, 18, 0]
    it.give(:ann, 8)
    it.give(:bo, 18)

    it.wait_until_april()
    it.make_final()
    expect it.shares() == [33, 67, 0]
      and it.balances() == [18, 49, 0]
      and it.may_have() == [0, 0, 0]
    for late in [it.giving(:bo, "1"), it.undoing_advance(:bo, 0)] {
      expect it.rina.send(late) fails e and e.message.contains("These shares are final")
    }

    it.rina.send(reopening(it.sheet()))
    kill()
    start([])
    expect it.history(:ann).given.map(given => (Int(given.day.day), given.kg))
      == [(5, 4), (5, 3), (12, 8)]
    expect it.advanced() == [15, 18, 0]
    it.make_final()
    it.rina.send(it.collecting(:ann))
    it.rina.send(it.collecting(:bo))
    expect it.last_entries(2)
      == ["Handed 18 kg to Ann (roll no. 1)", "Handed 49 kg to Bo (roll no. 2)"]
    expect it.rina.send(reopening(it.sheet())) fails e and e.message.contains("has been collected")
  })
}

test "a day counts towards an advance from midnight in Bangladesh" {
  play(() => {
    it = ban(1.5)
    wait(8h + 50m)
    expect it.may_have() == [7, 7, 0] and it.give(:ann, 9) fails _
    wait(10m)
    expect it.may_have() == [9, 9, 0]
    it.give(:ann, 9)
    expect it.history(:ann).given[0].day.day == 6

    // Nobody is asked to give any back.
    _ = it.rina.send(it.changing(0.5))
    expect it.may_have() == [0, 3, 0] and it.balances() == [24, 67, 0]
  })
}

test "after a late closure, what one fisher has had over their share comes out of the others'" {
  play(() => {
    var it = late_closure(bo_takes: 20)
    expect it.shares() == [17, 33, 50] and it.balances() == [0, 7, 40]
    expect it.give(:bo, 8) fails e and e.message.contains("up to 7 kg now")
    it.give(:chitra, 40)
    expect it.balances() == [0, 7, 0]

    it.wait_until_april()
    it.make_final()
    for who in [Who.ann, :chitra] {
      expect it.rina.send(it.collecting(who)) fails e and e.message.ends_with("no rice to collect.")
    }

    it.rina.send(it.collecting(:bo))
    expect it.last_entries(1) == ["Handed 7 kg to Bo (roll no. 2)"]
  })
}

test "fishers are set aside in turn" {
  play(() => { expect late_closure(bo_takes: 30).balances() == [0, 0, 37] })
}

test "a fisher whose share is 0 can collect a kilogram that the rounding gives them" {
  play(() => {
    var it = favoured_by_rounding()
    expect it.shares() == [11, 9, 0, 8] and it.balances() == [9, 7, 1, 0]
    it.wait_until_april()
    it.make_final()
    it.rina.send(it.collecting(:chitra))
    expect it.last_entries(1) == ["Handed 1 kg to Chitra (roll no. 3)"]
  })
}

test "any one advance can be undone, and the record has each" {
  play(() => {
    it = ban(1.5)
    for kg in [1, 2, 3] { it.give(:ann, kg) }
    wait_days(1)
    it.rina.send(it.undoing_advance(:ann, 1))
    expect it.history(:ann).given.map(given => given.kg) == [1, 3] and it.may_have() == [5, 9, 0]
    expect it.last_entries(2) == [
      "Advanced 3 kg to Ann (roll no. 1)",
      "Undid the advance of 2 kg to Ann (roll no. 1) on 5 Mar 2027",
    ]

    lines = it.rina.send(Server.record.page(none)).lines
    expect lines[..2].all(line => line.is_now == "March, 1 Mar 2027 to 31 Mar 2027")
    expect it.rina.send(Server.advances.undo(Seen.of(it.history(:ann).tally), 2)) fails e
      and e.kind is :not_found
  })
}

test "an advance holds the stock, its season and its fisher in place until it's undone" {
  play(() => {
    it = ban(10)
    it.give(:ann, 33)
    expect it.rina.send(it.changing(10, stock_kg: 32)) fails e
      and e.message.starts_with("33 kg have been advanced")
    _ = it.rina.send(it.changing(10, stock_kg: 33))
    expect it.shares() == [11, 22, 0] and it.balances() == [0, 0, 0]

    _ = it.rina.send(it.changing(10, stock_kg: 100))
    it.withdraw_closures_and_anns_permit()
    expect it.shares() == [0, 0, 0] and it.balances() == [0, 0, 0] and it.advanced() == [33, 0, 0]
    deleting = Server.seasons.delete(Seen.of(it.sheet().figures.season))
    expect it.rina.send(deleting) fails e and e.message.contains("has been advanced")
    expect remove_fisher(it.rina, it.id_of(:ann)) fails e
      and e.message.contains("has had an advance")

    it.rina.send(it.undoing_advance(:ann, 0))
    if each(true, false) { remove_fisher(it.rina, it.id_of(:ann)) }
    it.rina.send(deleting)
    expect it.rina.send(Server.seasons.list()).is_empty()
  })
}

test "an advance in one season has no bearing on another" {
  play(() => {
    it = ban(10)
    it.give(:ann, 33)
    days = Period { first: day_of_2027(4, 1), last: day_of_2027(4, 30) }
    april = SeasonDetails { name: "April", days, stock_kg: 50 }
    id = it.rina.send(Server.seasons.add(april))
    _ = it.rina.send(Server.seasons.update(id, Edit.of(april, SeasonDetails {
      ..april,
      stock_kg: 5,
    })))

    sheet = sheet_of(it.rina, id)
    expect sheet.rows.all(row => row.advanced_kg == 0)
    it.rina.send(Server.seasons.delete(Seen.of(sheet.figures.season)))
    expect it.advanced() == [33, 0, 0]
  })
}

// ## Advances that are entered late

test "the most for an earlier day is what had been earned by then and not yet had" {
  play(() => {
    it = twelfth_of_march()
    expect it.may_have() == [15, 18, 0]
    for typed in ["8", "0", "2.5", ""] {
      expect it.refusal(:ann, typed, march(5))
        .starts_with("Ann may have up to 7 kg for 5 Mar 2027.")
    }

    it.enter(:ann, 4, march(3))
    expect it.refusal(:ann, "4", march(5)).contains("up to 3 kg for 5 Mar 2027")
    it.enter(:ann, 3, march(5))
    expect it.refusal(:ann, "1", march(5)) == "Ann may have 0 kg for 5 Mar 2027."
    expect it.listed(:ann) == [(4, 3), (3, 5)]
  })
}

test "an advance can be for any day from the first that was lost until today" {
  play(() => {
    it = twelfth_of_march()
    expect it.refusal(:ann, "1", march(13)) == "The day can't be after today."
    expect it.refusal(:ann, "1", day_of_2027(2, 28)) == "Ann may have 0 kg for 28 Feb 2027."
    expect it.refusal(:ann, "2", march(1)).contains("up to 1 kg for 1 Mar 2027")
    it.enter(:ann, 1, march(1))
    expect it.refusal(:ann, "15", march(12)).contains("up to 14 kg now")
    it.enter(:ann, 14, march(12))
    expect it.last_entries(2) == [
      "Advanced 1 kg to Ann (roll no. 1), handed over on 1 Mar 2027",
      "Advanced 14 kg to Ann (roll no. 1)",
    ]
  })
}

test "an advance is refused for a screen that's behind first, then for its day, and then for its amount" {
  play(() => {
    it = ban(1.5)
    unaware = it.giving(:ann, "99", :chosen(march(6)))
    it.give(:ann, 3)
    expect it.rina.send(unaware) fails e and e.message.starts_with("Ann's advances have changed")
    expect it.refusal(:ann, "99", march(6)) == "The day can't be after today."
    expect it.refusal(:ann, "99", march(5)).starts_with("Ann may have up to 4 kg now.")
    it.rina.send(it.giving(:ann, " ৪ ", :chosen(march(5))))
    expect it.listed(:ann) == [(3, 5), (4, 5)]
  })
}

test "a slip in the year is refused" {
  play(() => {
    it = twelfth_of_march()
    for year in [1, 27, 2026, 2072, 9999] {
      day = Date.of(year, 3, 5) else panic("that's a date")
      expect it.refusal(:ann, "1", day).contains(if year < 2027 { "0 kg" } else { "after today" })
    }
  })
}

test "a day can be chosen from midnight in Bangladesh" {
  play(() => {
    it = ban(1.5)
    wait(8h + 50m)
    expect it.refusal(:ann, "1", march(6)) == "The day can't be after today."
    wait(10m)
    it.enter(:ann, 9, march(6))
  })
}

test "if the server's clock is put back, advances keep their days and more can be given" {
  play(() => {
    it = twelfth_of_march()
    it.give(:ann, 3)
    move_clock(-168h)
    expect it.may_have() == [4, 7, 0] and it.give(:ann, 5) fails _
    it.give(:ann, 4)
    expect it.listed(:ann) == [(4, 5), (3, 12)]
    it.rina.send(it.undoing_advance(:ann, 0))
    expect it.listed(:ann) == [(3, 12)]
  })
}

test "after the season, an advance can be entered for one of its days until the shares are final" {
  play(() => {
    var it = twelfth_of_march()
    it.wait_until_april()
    wait_days(1)
    expect it.rina.send(Server.closures.today()) == day_of_2027(4, 2)
    it.enter(:bo, 30, march(20))
    it.make_final()
    expect it.balances() == [33, 37, 0]
    expect it.refusal(:ann, "1", march(5)).contains("These shares are final")
  })
}

test "working backwards through the days doesn't get round the rate" {
  play(() => {
    it = twelfth_of_march()
    it.give(:ann, 10)
    expect it.refusal(:ann, "7", march(5)).contains("up to 5 kg for 5 Mar 2027")
    it.enter(:ann, 5, march(5))
    expect it.refusal(:ann, "1", march(4)) == "Ann may have 0 kg for 4 Mar 2027."
  })
}

test "a boat's list that comes in late can be entered while the rate is raised" {
  play(() => {
    it = twelfth_of_march()
    it.give(:ann, 15)
    expect it.refusal(:ann, "7", march(5)) == "Ann may have 0 kg for 5 Mar 2027."
    _ = it.rina.send(it.changing(2.2))
    it.enter(:ann, 7, march(5))
    _ = it.rina.send(it.changing(1.5))
    expect it.balances() == [11, 67, 0]
      and it.last_entries(3) == [
        "Changed a season",
        "Advanced 7 kg to Ann (roll no. 1), handed over on 5 Mar 2027",
        "Changed a season",
      ]
  })
}

test "an advance for an earlier day can't take more than the balance" {
  play(() => {
    it = ban(10)
    expect it.refusal(:ann, "40", march(4)).contains("up to 33 kg for 4 Mar 2027")
    it.enter(:ann, 33, march(4))
    expect it.balances() == [0, 67, 0]
  })
}

test "advances of later days don't count against an earlier one's" {
  play(() => {
    it = twelfth_of_march()
    it.enter(:ann, 7, march(5))
    it.enter(:ann, 4, march(3))
    expect it.listed(:ann) == [(4, 3), (7, 5)] and it.may_have() == [4, 18, 0]
  })
}

test "an advance's day makes no difference to a share or a balance, even in a shortfall" {
  play(() => {
    it = ban(10)
    it.enter(:ann, 33, march(each(4, 5)))
    it.enter(:bo, 20, march(each(2, 5)))
    it.close(:chitra, 2, 31)
    expect it.shares() == [17, 33, 50] and it.balances() == [0, 7, 40]
  })
}
