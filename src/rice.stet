// Each season's shares of rice. They follow the closures and permits until an officer makes them
// final, and the balances are then handed out.
import calls { Seen }
import codec
import fields
import sha256
import time { Date }
import server/backend { Now, Staff, Tx }
import server/private_rows
import server/private_rows { Private }
import ../share/advance { may_have_now }
import ../share/calendar { day_in_bangladesh }
import ./access
import ./account
import ./entitlement
import ./relief { Kilograms, Share }
import ./seasons
import ./seasons { Season }
import ./record
import ./state { Collection, SavedFisher, Settlement, State }

pub data SheetRow {
  key fisher_id: Text,
  number: Int,
  name: Text,
  village: Text,
  days_lost: Int,
  kg: Int,
  advanced_kg: Int,
  balance_kg: Int,
  may_have_kg: Int,  // as an advance, so it's 0 once the shares are final
  collected_on: Date?,

  // So that an Undo on a screen that's behind can't wipe out a later collection on the same day.
  collection_id: Text?,

  // So that no balance is handed over from a screen that has missed an advance, or an undo of one.
  advance_changes: Int,
}

pub SheetRow is fields.Fields

// What an officer decides on when they make the shares final, or reopen them. The digest stands for
// every share and everyone's advances, so that the page needn't send the whole sheet back.
pub data Figures { season: Season, digest: Text }

// It has a row for everyone on the roll.
pub data Sheet { figures: Figures, rows: List<SheetRow> }

export query sheet(staff: Staff, db: State, now: Now, season_id: Text) -> Sheet {
  // Each row has the days, the rice, the advances, the balance and the collection of the fisher
  // that it names.
  claim if succeeds
      and access.all_shares(db, staff, season_id) returns shares
      and shares.all_distinct(share => share.fisher_id) {
    every row in result.rows { is_row_of(db, season_id, shares, row) }
  }

  // Nobody on the roll is left off.
  claim if succeeds {
    every id: Text {
      (db.fishers.row(id) is not none) == any row in result.rows { row.fisher_id == id }
    }
  }

  // Rice may be handed out from the downloaded list, so nobody is on it twice.
  claim if succeeds { result.rows.all_distinct(row => row.fisher_id) }

  (season, shares) = (seasons.find(db, season_id), access.all_shares(db, staff, season_id))
  by_fisher = Map.of(shares, share => (share.fisher_id, share))
  today = day_in_bangladesh(now)
  rows = access.roll(db, staff)
    .map(((id, fisher)) => sheet_row(db, staff, season, today, id, fisher, by_fisher.get(id)))
  Sheet { figures: figures_of(db, staff, season, shares), rows }
}

spec fn is_row_of(db: State, season_id: Text, shares: [Share], row: SheetRow) -> Bool {
  db.fishers.row(row.fisher_id) is some(fisher)
    and row.number == fisher.number
    and row.name == fisher.name
    and row.collected_on == db.collections.row((season_id, row.fisher_id))?.day
    and (every share in shares {
      if share.fisher_id == row.fisher_id {
        row.kg == share.kg
          and row.days_lost == share.lost_days.size
          and row.advanced_kg == share.advanced_kg
          and row.balance_kg == share.balance_kg
      }
    })
    and if shares.all(share => share.fisher_id != row.fisher_id) {
      row.kg == 0 and row.days_lost == 0 and row.advanced_kg == 0 and row.balance_kg == 0
    }
}

fn sheet_row(
  db: State,
  staff: Staff,
  season: Season,
  today: Date,
  fisher_id: Str,
  fisher: SavedFisher,
  share: Share?,
) -> SheetRow {
  collection = db.collections.get((season.id, fisher_id))
  may_have_kg = if not season.is_final and share is some(own) {
    may_have_now(season.details.advance_rate, own.lost_days, today, own.advanced_kg, own.balance_kg)
  } else {
    0
  }

  SheetRow {
    fisher_id,
    number: fisher.number,
    name: fisher.name,
    village: fisher.village,
    days_lost: share?.lost_days.size else 0,
    kg: share?.kg else 0,
    advanced_kg: share?.advanced_kg else 0,
    balance_kg: share?.balance_kg else 0,
    may_have_kg,
    collected_on: collection?.day,
    collection_id: collection?.id,
    advance_changes: access.advances_of(db, staff, season.id, fisher_id).changes,
  }
}

fn figures_of(db: State, staff: Staff, season: Season, shares: [Share]) -> Figures {
  lines = shares.map(share => {
    changes = access.advances_of(db, staff, season.id, share.fisher_id).changes
    "{share.fisher_id} {share.lost_days.size} {share.kg} {changes}"
  })

  Figures { season, digest: codec.hex(sha256.sha256(lines.join("\n"))) }
}

export mutation make_final(staff: Staff, edit db: State, edit tx: Tx, seen: Seen<Figures>) {
  id = seen.value.season.id
  season = seasons.find(db, id)
  if season.is_final {
    fail calls.invalid("These shares have already been made final.")
  }

  if not season.details.days.is_over(day_in_bangladesh(tx.now)) {
    fail calls.invalid("The season isn't over yet, so more days may still be lost.")
  }

  shares = access.all_shares(db, staff, id)
  seen.check_unchanged(
    figures_of(db, staff, season, shares),
    message: "The shares have changed since you saw them, or the advances have. Check them, and press again.",
  )
  db.settlements.insert(id, settlement_of(db, id, season.details.stock_kg, shares))
  record.write(edit db, edit tx, "Made the shares final", is_now: season.text())
}

// Its claims carry what's known of the shares to the proofs of State's rules.
fn settlement_of(
  db: State,
  id: Str,
  stock_kg: Kilograms,
  shares: List<Share>,
) -> Private<Settlement> {
  proved require db.seasons.row(id) is some(season)
    and season.stock_kg == stock_kg
    and entitlement.are_due(db, season, shares)
  claim result.read(private_rows.read_as(state.office))?.shares == shares

  // This is what State's invariants test.
  claim db.seasons.row(id) is some(season)
    and result.read(private_rows.read_as(state.office)) is some(settled)
    and settled.stock_kg == stock_kg
    and settled.is_sound(season.days)
    and settled.shares.all(share => db.fishers.row(share.fisher_id) is not none)

  Private(state.office, Settlement { stock_kg, shares })
}

// Lets the shares follow the closures and permits again.
export mutation reopen(staff: Staff, edit db: State, edit tx: Tx, seen: Seen<Figures>) {
  id = seen.value.season.id
  if not db.settlements.has(id) { return }
  if db.collections.count_under(id) > 0 {
    fail calls.invalid("Some of this rice has been collected, so the shares can't change now.")
  }

  season = seasons.find(db, id)
  seen.check_unchanged(figures_of(db, staff, season, access.all_shares(db, staff, id)))
  db.settlements.remove(id)
  record.write(edit db, edit tx, "Reopened the shares", is_now: season.text())
}

export mutation mark_collected(
  staff: Staff,
  edit db: State,
  edit tx: Tx,
  season_id: Text,
  seen: Seen<SheetRow>,
) {
  row = final_row(db, staff, tx.now, season_id, seen.value.fisher_id)
  if db.collections.get((season_id, row.fisher_id)) is some(earlier) {
    fail calls.invalid(
      "{row.name} has already collected this rice, from {account.name_of(db, earlier.officer_id)}."
    )
  }

  seen.check_unchanged(row)
  if row.balance_kg <= 0 { fail calls.invalid("{row.name} has no rice to collect.") }
  db.collections.insert((season_id, row.fisher_id), Collection {
    id: tx.new_id(),
    day: day_in_bangladesh(tx.now),
    officer_id: tx.user_id,
  })

  (fisher, season) = (record.fisher_text(row.name, row.number), seasons.find(db, season_id))
  record.write(edit db, edit tx, "Handed {row.balance_kg} kg to {fisher}", is_now: season.text())
}

// For a balance that was marked as collected by mistake.
export mutation unmark_collected(
  staff: Staff,
  edit db: State,
  edit tx: Tx,
  season_id: Text,
  seen: Seen<SheetRow>,
) {
  row = final_row(db, staff, tx.now, season_id, seen.value.fisher_id)
  if row.collected_on is none { return }
  seen.check_unchanged(row)
  db.collections.remove((season_id, row.fisher_id))
  (fisher, season) = (record.fisher_text(row.name, row.number), seasons.find(db, season_id))
  record.write(edit db, edit tx, "Undid the handover to {fisher}", is_now: season.text())
}

fn final_row(db: State, staff: Staff, now: Moment, season_id: Str, fisher_id: Str) -> SheetRow {
  claim if succeeds {
    result.fisher_id == fisher_id
      and db.fishers.row(fisher_id) is not none
      and db.settlements.row(season_id) is some(stored)
      and stored.read(private_rows.read_as(state.office)) is some(settled)
      and if result.balance_kg > 0 { settled.has_rice_for(fisher_id) }
  }

  if not db.settlements.has(season_id) {
    fail calls.invalid("Balances can't be handed out until the shares are final.")
  }

  (season, share) = (seasons.find(db, season_id), access.share_of(db, staff, season_id, fisher_id))
  sheet_row(
    db,
    staff,
    season,
    day_in_bangladesh(now),
    fisher_id,
    access.fisher(db, staff, fisher_id),
    share,
  )
}
