// Giving and undoing advances, which officers may do until a season's shares are final.
import calls { Seen }
import time { Date }
import server/backend { Staff, Tx }
import server/private_rows { Private }
import ../share/advance { Advance, AdvanceRate, may_have_for, may_have_now }
import ../share/calendar { day_in_bangladesh }
import ./access
import ./entitlement
import ./record
import ./relief { Share }
import ./seasons
import ./seasons { Season }
import ./state { SavedAdvances, SavedFisher, State }

// What an officer decides on when they give or undo an advance. It stands for all of one fisher's
// advances in a season, and leaves out their share, which others' closures may move at any time.
pub data Tally { season_id: Text, fisher_id: Text, changes: Int }

pub data History { tally: Tally, given: List<Advance> }

// The server says which day `today` is, since a screen with no signal may still show yesterday.
pub type AdvanceDay = today | chosen(Date)

export query history(staff: Staff, db: State, season_id: Text, fisher_id: Text) -> History {
  SavedAdvances { given, changes } = access.advances_of(db, staff, season_id, fisher_id)
  History { tally: Tally { season_id, fisher_id, changes }, given }
}

// The kilograms come as they were typed, so that the refusal of "2.5" can also say what's allowed.
export mutation give(
  staff: Staff,
  edit db: State,
  edit tx: Tx,
  seen: Seen<Tally>,
  typed_kg: Text,
  handed_over: AdvanceDay,
) {
  // It adds what was typed to that fisher's advances, with the day that was asked for, and only if
  // that's within the limits.
  claim if succeeds {
    Tally { season_id, fisher_id, .. } = seen.value
    today = day_in_bangladesh(old tx.now)
    day = if handed_over is :chosen(chosen) { chosen } else { today }
    earlier = entitlement.saved_advances(old db, season_id, fisher_id)
    given = entitlement.saved_advances(db, season_id, fisher_id)
    access.share_of(old db, staff, season_id, fisher_id) is some(share)
      and (old db).seasons.row(season_id) is some(season)
      and whole_number(typed_kg) is some(kg)
      and entitlement.may_be_advanced(season.advance_rate, share, earlier, kg, day, today)
      and entitlement.has_one_more(earlier, given, kg, day)
  }

  Tally { season_id, fisher_id, .. } = seen.value
  (season, fisher) = (season_until_final(db, season_id), access.fisher(db, staff, fisher_id))
  saved = unchanged_advances(db, staff, seen, fisher.name)
  today = day_in_bangladesh(tx.now)
  day = allowed_day(handed_over, today)
  share = access.share_of(db, staff, season_id, fisher_id)
    else panic("an estimate has everyone on the roll")
  most_kg = most_for(season.details.advance_rate, share, saved.given, day, today)
  kg = allowed_kg(typed_kg, most_kg) else fail wrong_amount(fisher.name, most_kg, day, today)

  updated = with_advance(saved, kg, day)
  spec given = updated.given
  db.advances.put((season_id, fisher_id), Private(fisher_id, updated))
  record.write(edit db, edit tx, describe_advance(fisher, kg, day, today), is_now: season.text())

  // Without this step, the claim is only proved by a long search.
  prove entitlement.saved_advances(db, season_id, fisher_id) == given
}

// For an advance that was entered by mistake.
export mutation undo(staff: Staff, edit db: State, edit tx: Tx, seen: Seen<Tally>, number: Int) {
  Tally { season_id, fisher_id, .. } = seen.value
  (season, fisher) = (season_until_final(db, season_id), access.fisher(db, staff, fisher_id))
  var saved = unchanged_advances(db, staff, seen, fisher.name)
  at = saved.given.find_where(advance => advance.number == number)
    else fail calls.not_found("{fisher.name} has no such advance.")

  Advance { day, kg, .. } = saved.given.remove(at)
  saved.changes += 1
  db.advances.put((season_id, fisher_id), Private(fisher_id, saved))
  whose = record.fisher_text(fisher.name, fisher.number)
  what = "Undid the advance of {kg} kg to {whose} on {record.day_text(day)}"
  record.write(edit db, edit tx, what, is_now: season.text())
}

fn allowed_day(handed_over: AdvanceDay, today: Date) -> Date {
  :chosen(day) = handed_over else return today
  if day > today {
    fail calls.invalid("The day can't be after today.", field: "day")
  }

  day
}

// The most that may be entered today as an advance for `day`.
fn most_for(rate: AdvanceRate, share: Share, earlier: [Advance], day: Date, today: Date) -> Int {
  claim every kg: Int {
    if 1 <= kg <= result {
      entitlement.may_be_advanced(rate, share, earlier, kg, day, today)
    }
  }

  now_kg = may_have_now(rate, share.lost_days, today, share.advanced_kg, share.balance_kg)
  may_have_for(rate, share.lost_days, day, earlier, now_kg)
}

fn allowed_kg(typed: Str, most_kg: Int) -> Int? {
  kg = try whole_number(typed)
  if 1 <= kg <= most_kg { kg } else { none }
}

// Bangla digits count as 0 to 9 do.
fn whole_number(typed: Str) -> Int? {
  var plain = Text(typed.trim())
  for value, digit in "০১২৩৪৫৬৭৮৯".chars.list() { plain = plain.replace("{digit}", "{value}") }
  plain.to_int()
}

fn season_until_final(db: State, id: Str) -> Season {
  season = seasons.find(db, id)
  if season.is_final {
    fail calls.invalid("These shares are final, so no advance can be given or undone.")
  }

  season
}

fn unchanged_advances(db: State, staff: Staff, seen: Seen<Tally>, name: Str) -> SavedAdvances {
  saved = access.advances_of(db, staff, seen.value.season_id, seen.value.fisher_id)
  seen.check_unchanged(
    Tally { ..seen.value, changes: saved.changes },
    message: "{name}'s advances have changed since you saw them. Check them, and press again.",
  )
  saved
}

fn with_advance(saved: SavedAdvances, kg: Int, day: Date) -> SavedAdvances {
  require kg >= 1
  claim entitlement.has_one_more(saved.given, result.given, kg, day)

  // The rule that no advance is dated after today is proved from this.
  claim result.given.all(advance => advance.day == day or saved.given.has(advance))

  changes = saved.changes + 1
  var given = saved.given
  given.push(Advance { number: changes, day, kg })
  given.sort_by(advance => advance.day)  // Ties stay in the order entered.
  SavedAdvances { given, changes }
}

fn describe_advance(fisher: SavedFisher, kg: Int, day: Date, today: Date) -> Text {
  what = "Advanced {kg} kg to {record.fisher_text(fisher.name, fisher.number)}"
  if day < today { "{what}, handed over on {record.day_text(day)}" } else { what }
}

fn wrong_amount(name: Str, most_kg: Int, day: Date, today: Date) -> calls.CallError {
  when = if day == today { "now" } else { "for {record.day_text(day)}" }
  if most_kg == 0 { return calls.invalid("{name} may have 0 kg {when}.") }
  calls.invalid("{name} may have up to {most_kg} kg {when}. Enter whole kilograms, at least 1.")
}
