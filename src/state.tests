// These tests break each of State's rules on purpose. The mutations never do, so nothing else would
// notice if a rule were weakened or removed.
import ../share/calendar { in_march, march }
import ../share/closing { closure }
import ../share/waters { permit }

fn closing_of(stretch_id: Str) -> SavedClosure {
  SavedClosure { closure: closure(stretch_id, :upstream, 1, 2) }
}

fn flowing_into(next: Text?) -> SavedStretch { SavedStretch { name: "Stretch", flows_into: next } }

const karim = SavedFisher { number: 1, name: "Karim", village: "", account_id: none }

fn sample_state() -> State {
  var sample = State {}
  sample.stretches.insert("mouth", flowing_into(none))
  sample.stretches.insert("branch", flowing_into("mouth"))
  sample.closures.insert("ban", closing_of("branch"))
  sample.fishers.insert("karim", karim)
  sample.stretches.insert("pond", flowing_into("mouth"))
  give_permit(edit sample, "karim", "pond")
  sample.seasons.insert("spring", season(7, 10))
  for id in ["final", "handed out"] {
    sample.seasons.insert(id, if id == "final" { season(1, 2) } else { season(3, 4) })
    sample.settlements.insert(id, all_to("mala", 10, lost_on: if id == "final" { 1 } else { 3 }))
  }

  sample.fishers.insert("mala", SavedFisher { ..karim, number: 2 })
  sample.collections.insert(("handed out", "mala"), collected_on(5))
  sample.fishers.insert("nuru", SavedFisher { ..karim, number: 3 })
  sample.seasons.insert("under way", season(20, 25))
  advance(edit sample, "under way", "nuru", 4)
  sample.record.insert("first", entry("Began"))
  sample
}

fn entry(what: Str, officer_id: Str = "ann", day: Int = 11) -> Private<Entry> {
  Private(office, Entry { at: march(day).start_of_day(), officer_id, what, was: "", is_now: "" })
}

fn share(fisher_id: Str, days: [Int], kg: Int) -> Share {
  Share { fisher_id, lost_days: days.map(march), kg, advanced_kg: 0, balance_kg: kg }
}

fn settled(stock_kg: Kilograms, shares: List<Share>) -> Private<Settlement> {
  Private(office, Settlement { stock_kg, shares })
}

fn all_to(fisher_id: Str, kg: Kilograms, lost_on: Int = 7) -> Private<Settlement> {
  settled(kg, [share(fisher_id, [lost_on], kg)])
}

fn collected_on(day: Int) -> Collection { Collection { day: march(day), officer_id: "ann" } }

fn season(first: Int, last: Int) -> SavedSeason {
  SavedSeason { name: "Spring", days: in_march(first, last), stock_kg: 10 }
}

fn advance(edit db: State, season_id: Str, fisher_id: Str, kg: Int, day: Int = 7) {
  saved = SavedAdvances { given: [Advance { number: 1, day: march(day), kg }], changes: 1 }
  db.advances.put((season_id, fisher_id), Private(fisher_id, saved))
}

fn give_permit(edit db: State, fisher_id: Str, stretch_id: Text) {
  db.permits.put((fisher_id, "1"), Private(fisher_id, SavedPermit {
    permit: permit([stretch_id], 1, 9),
  }))
}

// Returns the name of the rule that stops Ann from making this edit, or "" if none does. It's
// March 11.
fn broken_rule(
  role: Role,
  is_recorded: Bool = true,
  before: State = sample_state(),
  make_edit: fn(edit State),
) -> Text {
  var after = copy before, tx = saved_state.fake_tx("ann", march(11).start_of_day(), role.rank())
  make_edit(edit after)
  if is_recorded { after.record.put("new", entry("Did something")) }
  saved_state.run_rules(before, after, edit tx)
  if tx.broken_rule is some(rule) { "{rule.text()}" } else { "" }
}

// An officer may make this edit, and a member may not.
fn expect_only_officers(make_edit: fn(edit State)) {
  expect broken_rule(:officer, make_edit) == ""
  expect broken_rule(:member, is_recorded: false, make_edit).starts_with("only officers")
}

test "only officers set someone else's name" {
  expect broken_rule(:member, is_recorded: false, db => db.names.put("ann", "Ann")) == ""
  expect_only_officers(db => db.names.put("bo", "Bo"))
}

test "only officers change the river" {
  expect_only_officers(db => db.stretches.put(each("mouth", "new"), SavedStretch {
    name: "Titas",
    flows_into: none,
  }))
}

test "the stretches make a river" {
  rule = "the stretches make a river"
  expect broken_rule(:officer, db => db.stretches.put("mouth", flowing_into("branch"))) == rule
  expect broken_rule(:officer, db => db.stretches.put("new", flowing_into("gone"))) == rule
  expect broken_rule(:officer, db => db.stretches.remove("mouth")) == rule
}

test "only officers change closures" {
  expect_only_officers(db => db.closures.put(each("ban", "new"), closing_of("mouth")))
  expect_only_officers(db => db.closures.remove("ban"))
}

test "a closure never names a stretch that doesn't exist" {
  expect broken_rule(:officer, db => db.closures.put("ban", closing_of("gone")))
    == "a closure's stretch exists"
  expect broken_rule(:officer, db => db.stretches.remove("branch"))
    == "a stretch that's in use isn't removed"
}

test "only officers change the roll, so nobody links their own account to a fisher" {
  expect_only_officers(db => db.fishers.put(each("karim", "new"), SavedFisher {
    ..karim,
    account_id: "ann",
  }))

  expect_only_officers(db => db.last_roll_number += 1)
}

test "only officers change permits" {
  expect_only_officers(db => give_permit(edit db, "karim", "mouth"))
  expect_only_officers(db => db.permits.remove(("karim", "1")))
}

test "a permit never names a fisher or a stretch that doesn't exist" {
  rule = "a permit's fisher and stretches exist"
  expect broken_rule(:officer, db => give_permit(edit db, "gone", "pond")) == rule
  expect broken_rule(:officer, db => give_permit(edit db, "karim", "gone")) == rule
  expect broken_rule(:officer, db => db.stretches.remove("pond"))
    == "a stretch that's in use isn't removed"
  expect broken_rule(:officer, db => db.fishers.remove("karim"))
    == "a fisher who has a permit or a final share isn't removed"
}

test "only officers change seasons, and no day is in two" {
  expect_only_officers(db => db.seasons.put(each("spring", "new"), season(11, 12)))
  expect broken_rule(:officer, db => db.seasons.put("new", season(10, 12)))
    == "no day is in two seasons"
}

test "only officers make shares final, reopen them or hand out the balances" {
  expect_only_officers(db => db.settlements.put("spring", all_to("karim", 10)))
  expect_only_officers(db => db.settlements.remove("final"))
  expect_only_officers(db => db.collections.put(("final", "mala"), collected_on(6)))
  expect_only_officers(db => db.collections.remove(("handed out", "mala")))
}

test "shares aren't final until the season is over, and then divide its own stock" {
  expect broken_rule(:officer, db => {
    db.seasons.put("spring", season(7, 11))
    db.settlements.put("spring", all_to("karim", 10))
  }) == "shares aren't final until the season is over"

  expect broken_rule(:officer, db => db.settlements.put("spring", all_to("karim", 9)))
    == "final shares divide the season's own stock"
}

// Spring is from March 7 to 10, and has 10 kg.
fn settling_spring(shares: List<Share>) -> Text {
  broken_rule(:officer, db => db.settlements.put("spring", settled(10, shares)))
}

test "final shares have to be in proportion to days of the season, for fishers on the roll" {
  expect settling_spring([share("karim", [7, 10], 7), share("mala", [8], 3)]) == ""
  expect settling_spring([share("karim", [], 0), share("mala", [], 0)]) == ""

  // Someone who lost no day may have been taken off the roll since.
  expect settling_spring([share("karim", [7], 10), share("gone", [], 0)]) == ""

  // Each of these adds up, so a Settlement can hold it.
  unsound: List<List<Share>> = [
    [share("karim", [7], 11), share("mala", [8], -1)],
    [share("karim", [], 1), share("mala", [], -1)],
    [share("karim", [7], 5), share("karim", [8], 5)],
    [share("karim", [7, 7], 10)],
    [share("karim", [7, 8, 7], 10)],
    [share("karim", [6, 7], 10)],
    [share("karim", [10, 11], 10)],
    [share("karim", [7], 9), share("mala", [], 1)],
    [share("karim", [7], 6), share("mala", [8], 4)],
    [share("gone", [7], 10)],
  ]

  expect settling_spring(unsound[each(0..10)])
    == "final shares go to fishers on the roll, by their days in the season"
}

test "final shares don't change, and nor do their season and their fishers" {
  rule = "final shares don't change, and stay final once a balance is collected"
  expect broken_rule(:officer, db => db.settlements.put("final", all_to("karim", 10))) == rule
  expect broken_rule(:officer, db => db.settlements.remove("handed out")) == rule
  expect broken_rule(:officer, db => db.seasons.put("final", season(1, 1))) == rule
  expect broken_rule(:officer, db => db.seasons.remove("final")) == rule
  expect broken_rule(:officer, db => db.fishers.remove("mala"))
    .contains("a final share isn't removed")
}

test "a balance is collected once, and only when it's final" {
  key = (Text(each("handed out", "spring")), Text("mala"))
  expect broken_rule(:officer, db => db.collections.put(key, collected_on(6)))
    == "a balance is collected once, and only when it's final"
}

test "only a fisher on the roll who has rice in that season collects any" {
  rule = "only a fisher on the roll who has rice collects any"
  expect broken_rule(
    :officer,
    db => db.collections.put(("final", each("karim", "gone")), collected_on(6)),
  ) == rule

  // Mala lost a day, but the one kilogram went to Karim.
  for (fisher_id, broken) in [("karim", ""), ("mala", rule)] {
    expect broken_rule(:officer, db => {
      db.seasons.put("spring", SavedSeason { ..season(7, 10), stock_kg: 1 })
      db.settlements.put("spring", settled(1, [share("karim", [7], 1), share("mala", [7], 0)]))
      db.collections.put(("spring", fisher_id), collected_on(11))
    }) == broken
  }
}

test "only officers give or undo advances" {
  expect_only_officers(db => advance(edit db, "under way", "karim", 6))
  expect_only_officers(
    db => db.advances.put(("under way", "nuru"), Private("nuru", SavedAdvances {}))
  )
}

test "advances don't change once the shares are final" {
  expect broken_rule(:officer, db => advance(edit db, "final", "mala", 1))
    == "advances don't change once the shares are final"
}

test "no advance is dated after the day that it's entered" {
  rule = "no advance is dated after the day that it's entered"
  for fisher_id in ["karim", "nuru"] {
    expect broken_rule(:officer, db => advance(edit db, "under way", fisher_id, 4, day: 11)) == ""
    expect broken_rule(:officer, db => advance(edit db, "under way", fisher_id, 4, day: 12)) == rule
  }
}

test "an advance's season and fisher exist" {
  rule = "an advance's season and fisher exist"
  expect broken_rule(:officer, db => advance(edit db, "gone", "nuru", 1)) == rule
  expect broken_rule(:officer, db => advance(edit db, "spring", "gone", 1)) == rule
  expect broken_rule(:officer, db => db.seasons.remove("under way")) == rule
  expect broken_rule(:officer, db => db.fishers.remove("nuru")) == rule
  expect broken_rule(:officer, db => {
    db.advances.remove(("under way", "nuru"))
    db.seasons.remove("under way")
  }) == "advances aren't removed along with their season"
}

test "no more rice is handed out than the stock" {
  rule = "no more rice is handed out than the stock"
  expect broken_rule(:officer, db => advance(edit db, "under way", "karim", 7)) == rule
  for (stock_kg, broken) in [(Kilograms(4), ""), (3, rule)] {
    expect broken_rule(:officer, db => db.seasons.put("under way", SavedSeason {
      ..season(20, 25),
      stock_kg,
    })) == broken
  }
}

test "a balance can't be collected if advances have taken that rice" {
  var before = sample_state()
  advance(edit before, "final", "nuru", 1)
  expect broken_rule(
    :officer,
    before: before,
    db => db.collections.put(("final", "mala"), collected_on(6)),
  ) == "no more rice is handed out than the stock"
}

test "each change adds to the record, which only officers write and nobody edits" {
  rule = "each change adds to the record, which is never edited"
  expect broken_rule(:officer, is_recorded: false, db => db.closures.remove("ban")) == rule
  expect broken_rule(:officer, db => db.record.put("first", entry("Did nothing"))) == rule
  expect broken_rule(:officer, db => db.record.remove("first")) == rule
  expect_only_officers(db => db.record.put("second", entry("Went on")))
}

test "an entry can't be put under another officer's name, or another time" {
  forged = each(entry("Went on", officer_id: "bo"), entry("Went on", day: 10))
  expect broken_rule(:officer, db => db.record.put("second", forged))
    == "an entry of the record says who made the change, and when"
}
