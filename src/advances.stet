// Giving and undoing advances, which officers may do until a season's shares are final.
import calls { Seen }
import time { Date }
import server/backend { Staff, Tx }
import server/private_rows { Private }
import ../share/advance { Advance, earned_tenths, had_by, may_have_for, may_have_now }
import ../share/calendar { day_in_bangladesh }
import ./access
import ./entitlement
import ./record
import ./relief { Share }
import ./seasons
import ./seasons { Season }
import ./state { SavedAdvances, State }

// What an officer decides on when they give or undo an advance. It stands for all of one fisher's
// advances in a season, and leaves out their share, which others' closures may move at any time.
pub data Tally { season_id: Text, fisher_id: Text, changes: Int }

pub data History { tally: Tally, given: List<Advance> }

// The server says which day `today` is, since a screen with no signal may still show yesterday.
pub type AdvanceDay = today | chosen(Date)

export query history(staff: Staff, db: State, season_id: Text, fisher_id: Text) -> History {
  SavedAdvances { given, changes } = access.advances_of(db, staff, season_id, fisher_id)
  History { tally: Tally { season_id, fisher_id, changes }, given }
}

// The kilograms come as they were typed, so that the refusal of "2.5" can also say what's allowed.
export mutation give(
  staff: Staff,
  edit db: State,
  edit tx: Tx,
  seen: Seen<Tally>,
  typed_kg: Text,
  handed_over: AdvanceDay,
) {
  // It adds what was typed to that fisher's advances, and that's within their balance and within
  // what their days so far have earned.
  claim if succeeds {
    Tally { season_id, fisher_id, .. } = seen.value
    access.share_of(old db, staff, season_id, fisher_id) is some(share)
      and (old db).seasons.row(season_id) is some(season)
      and whole_number(typed_kg) is some(kg)
      and entitlement.advanced_kg(db, season_id, fisher_id)
        == entitlement.advanced_kg(old db, season_id, fisher_id) + kg
      and 1 <= kg <= share.balance_kg
      and (share.advanced_kg + kg) * 10
        <= earned_tenths(season.advance_rate, share.lost_days, day_in_bangladesh(old tx.now))
  }

  // It's saved with the day that was asked for, and is within what they'd earned by then and not
  // yet had. Their other advances stay as they were.
  claim if succeeds {
    Tally { season_id, fisher_id, .. } = seen.value
    day = if handed_over is :chosen(chosen) { chosen } else { day_in_bangladesh(old tx.now) }
    earlier = entitlement.saved_advances(old db, season_id, fisher_id)
    given = entitlement.saved_advances(db, season_id, fisher_id)
    access.share_of(old db, staff, season_id, fisher_id) is some(share)
      and (old db).seasons.row(season_id) is some(season)
      and whole_number(typed_kg) is some(kg)
      and kg >= 1
      and (had_by(earlier, day) + kg) * 10
        <= earned_tenths(season.advance_rate, share.lost_days, day)
      and given.size == earlier.size + 1
      and given.any(advance => advance.day == day and advance.kg == kg)
      and earlier.all(advance => given.has(advance))
      and every i in 1..given.size { given[i - 1].day <= given[i].day }
  }

  Tally { season_id, fisher_id, .. } = seen.value
  (season, fisher) = (season_until_final(db, season_id), access.fisher(db, staff, fisher_id))
  var saved = unchanged_advances(db, staff, seen, fisher.name)
  Share { lost_days, advanced_kg, balance_kg, .. } = access.share_of(
    db, staff, season_id, fisher_id,
  ) else panic("an estimate has everyone on the roll")
  today = day_in_bangladesh(tx.now)
  day = if handed_over is :chosen(chosen) { chosen } else { today }
  if day > today {
    fail calls.invalid("The day can't be after today.", field: "day")
  }

  rate = season.details.advance_rate
  now_kg = may_have_now(rate, lost_days, today, advanced_kg, balance_kg)
  most_kg = may_have_for(rate, lost_days, day, saved.given, now_kg)
  kg = whole_number(typed_kg) else fail wrong_amount(fisher.name, most_kg, day, today)
  if kg < 1 or kg > most_kg { fail wrong_amount(fisher.name, most_kg, day, today) }
  prove (advanced_kg + kg) * 10 <= earned_tenths(rate, lost_days, today)

  spec given_before = saved.given
  saved.changes += 1
  saved.given.push(Advance { number: saved.changes, day, kg })
  saved.given.sort_by(advance => advance.day)  // Ties stay in the order entered.
  prove saved.given.sum(advance => advance.kg)
    == entitlement.advanced_kg(db, season_id, fisher_id) + kg
  prove saved.given.all(advance => advance.day <= today or given_before.has(advance))
  spec given = saved.given
  db.advances.put((season_id, fisher_id), Private(fisher_id, saved))
  var what = "Advanced {kg} kg to {record.fisher_text(fisher.name, fisher.number)}"
  if day < today { what.add(", handed over on {record.day_text(day)}") }
  record.write(edit db, edit tx, what, is_now: season.text())
  prove entitlement.saved_advances(db, season_id, fisher_id) == given
}

// For an advance that was entered by mistake.
export mutation undo(staff: Staff, edit db: State, edit tx: Tx, seen: Seen<Tally>, number: Int) {
  Tally { season_id, fisher_id, .. } = seen.value
  (season, fisher) = (season_until_final(db, season_id), access.fisher(db, staff, fisher_id))
  var saved = unchanged_advances(db, staff, seen, fisher.name)
  at = saved.given.find_where(advance => advance.number == number)
    else fail calls.not_found("{fisher.name} has no such advance.")

  Advance { day, kg, .. } = saved.given.remove(at)
  saved.changes += 1
  db.advances.put((season_id, fisher_id), Private(fisher_id, saved))
  whose = record.fisher_text(fisher.name, fisher.number)
  what = "Undid the advance of {kg} kg to {whose} on {record.day_text(day)}"
  record.write(edit db, edit tx, what, is_now: season.text())
}

// Bangla digits count as 0 to 9 do.
fn whole_number(typed: Str) -> Int? {
  var plain = Text(typed.trim())
  for value, digit in "০১২৩৪৫৬৭৮৯".chars.list() { plain = plain.replace("{digit}", "{value}") }
  plain.to_int()
}

fn season_until_final(db: State, id: Str) -> Season {
  season = seasons.find(db, id)
  if season.is_final {
    fail calls.invalid("These shares are final, so no advance can be given or undone.")
  }

  season
}

fn unchanged_advances(db: State, staff: Staff, seen: Seen<Tally>, name: Str) -> SavedAdvances {
  saved = access.advances_of(db, staff, seen.value.season_id, seen.value.fisher_id)
  seen.check_unchanged(
    Tally { ..seen.value, changes: saved.changes },
    message: "{name}'s advances have changed since you saw them. Check them, and press again.",
  )
  saved
}

fn wrong_amount(name: Str, most_kg: Int, day: Date, today: Date) -> calls.CallError {
  when = if day == today { "now" } else { "for {record.day_text(day)}" }
  if most_kg == 0 { return calls.invalid("{name} may have 0 kg {when}.") }
  calls.invalid("{name} may have up to {most_kg} kg {when}. Enter whole kilograms, at least 1.")
}
