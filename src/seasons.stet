// The seasons for which there's relief rice.
import calls { Edit, Seen }
import server/backend { Staff, Tx }
import ../share/advance { AdvanceRate, earned_kg }
import ../share/calendar { Period }
import ./access
import ./entitlement
import ./relief { Kilograms, Share }
import ./record
import ./state { SavedSeason, SeasonName, State }

pub data SeasonDetails {
  name: SeasonName,
  days: Period,
  stock_kg: Kilograms,
  advance_rate: AdvanceRate = 0,
} where days.fits_in_a_year(), "A season can be up to 366 days long."

pub data Season { key id: Text, details: SeasonDetails, is_final: Bool }

// How the record names it.
pub fn Season.text(self) -> Text { record.season_text(@details.name, @details.days) }

pub fn find(db: State, id: Str) -> Season {
  SavedSeason { name, days, stock_kg, advance_rate } =
    db.seasons.get(id) else fail calls.not_found("That season has been deleted.")
  details = SeasonDetails { name, days, stock_kg, advance_rate }
  Season { id, details, is_final: db.settlements.has(id) }
}

// The latest comes first.
export query list(_: Staff, db: State) -> List<Season> { db.season_ids().map(id => find(db, id)) }

export mutation add(_: Staff, edit db: State, edit tx: Tx, details: SeasonDetails) -> Text {
  id = tx.new_id()

  // The prover doesn't know that the id is new. Without this, it has to allow for `save` changing
  // another season's dates, and can't prove rules.stet's `new_dates_keep_needed_days`.
  if db.seasons.has(id) { panic("a new id isn't in use") }
  save(edit db, id, details)
  record.write(edit db, edit tx, "Added a season", is_now: describe(details))
  id
}

export mutation update(
  staff: Staff,
  edit db: State,
  edit tx: Tx,
  id: Text,
  change: Edit<SeasonDetails>,
) -> SeasonDetails {
  was = find(db, id).details
  details = change.over(was)
  check_stock_covers_advances(db, staff, id, details.stock_kg)
  if details.days == was.days {
    save(edit db, id, details)
  } else {
    save_with_new_dates(edit db, staff, id, details)
  }

  record.write(edit db, edit tx, "Changed a season", describe(was), describe(details))
  details
}

export mutation delete(staff: Staff, edit db: State, edit tx: Tx, seen: Seen<Season>) {
  id = seen.value.id
  if not db.seasons.has(id) { return }
  seen.check_unchanged(find(db, id))
  check_not_final(db, id)
  if access.advanced_in(db, staff, id) > 0 {
    fail calls.invalid("Some of this season's rice has been advanced, so it can't be deleted.")
  }

  // These are left by advances that were undone.
  spec earlier = db.advances
  for key in db.advances.all().under(id).keys() {
    // This only removes rows, and only this season's. The rules on advances are proved from that.
    invariant every other: (Text, Text) {
      row = db.advances.row(other)
      identical(row, earlier.row(other)) or (row is none and other.0 == id)
    }

    db.advances.remove(key)
  }

  db.seasons.remove(id)
  record.write(edit db, edit tx, "Deleted a season", was: describe(seen.value.details))
}

fn save(edit db: State, id: Str, details: SeasonDetails) {
  check_not_final(db, id)
  SeasonDetails { name, days, stock_kg, advance_rate } = details
  if db.season_overlapping(days, except_id: id) is some(other) {
    fail calls.invalid("Some of those days are in {other.name}. A day can only be in one season.")
  }

  db.seasons.put(id, SavedSeason { name, days, stock_kg, advance_rate })
}

// The lost days that remain are worked out from the saved season, so this saves it before it checks
// them. A refusal undoes that.
fn save_with_new_dates(edit db: State, staff: Staff, id: Str, details: SeasonDetails) {
  earlier = access.all_shares(db, staff, id)
  save(edit db, id, details)
  rate = details.advance_rate
  share = first_left_unearned(earlier, access.all_shares(db, staff, id), rate) else return
  fisher = access.fisher(db, staff, share.fisher_id)
  who = record.fisher_text(fisher.name, fisher.number)
  left_kg = earned_kg(rate, share.lost_days.size)
  fail calls.invalid(
    "{who} has been advanced {share.advanced_kg} kg, but with those dates their lost days would earn only {left_kg} kg."
  )
}

fn first_left_unearned(earlier: [Share], shares: [Share], rate: AdvanceRate) -> Share? {
  claim if earlier.all_distinct(share => share.fisher_id) {
    (result is none) == entitlement.keep_needed_days(earlier, shares, rate)
  }

  days_before = Map.of(earlier, share => (share.fisher_id, share.lost_days.size))
  shares.first_where(share => {
    days_left = share.lost_days.size
    days_before.get(share.fisher_id) is some(days)
      and days_left < days
      and share.advanced_kg > earned_kg(rate, days_left)
  })
}

fn check_stock_covers_advances(db: State, staff: Staff, id: Str, stock_kg: Kilograms) {
  advanced_kg = access.advanced_in(db, staff, id)
  if stock_kg < advanced_kg {
    fail calls.invalid(
      "{advanced_kg.with_commas()} kg have been advanced, so the stock can't be less than that."
    )
  }
}

fn check_not_final(db: State, id: Str) {
  if db.settlements.has(id) {
    fail calls.invalid("This season's shares are final. Reopen them first.")
  }
}

fn describe(details: SeasonDetails) -> Text {
  SeasonDetails { name, days, stock_kg, advance_rate } = details
  advances = if advance_rate == 0 {
    "no advances"
  } else {
    "advances of {advance_rate} kg for each day lost"
  }

  "{record.season_text(name, days)}, with {stock_kg.with_commas()} kg and {advances}"
}
