// What the saved rows entitle each fisher to, for claims to refer to. None of this ever runs.
import time { Date }
import server/private_rows
import ../share/advance { Advance, AdvanceRate, earned_tenths, had_by }
import ../share/calendar { is_ascending }
import ../share/closing { is_closed }
import ../share/waters { Permit, is_permitted }
import ./relief {
  Claimant, Share, are_balanced, are_in_proportion, are_rounded_in_turn, keep_to_the_shares,
}
import ./state { SavedSeason, State, office }

pub spec fn is_linked(db: State, account_id: Text, fisher_id: Text) -> Bool {
  db.fishers.row(fisher_id) is some(fisher) and fisher.account_id == account_id
}

pub spec fn saved_permit(db: State, fisher_id: Text, id: Text) -> Permit? {
  stored = try db.permits.row((fisher_id, id))
  stored.read(private_rows.read_as(fisher_id))?.permit
}

pub spec fn saved_advances(db: State, season_id: Text, fisher_id: Text) -> List<Advance> {
  stored = db.advances.row((season_id, fisher_id)) else return []
  stored.read(private_rows.read_as(stored.owner))?.given else []
}

// The list has all of this fisher's permits, and nobody else's.
pub spec fn are_permits_of(db: State, fisher_id: Text, permits: [Permit]) -> Bool {
  every permit: Permit {
    permits.has(permit) == any id: Text { saved_permit(db, fisher_id, id) == permit }
  }
}

spec fn has_permit(db: State, fisher_id: Text, day: Date, stretch_id: Text) -> Bool {
  any id: Text {
    saved_permit(db, fisher_id, id) is some(permit)
      and permit.days.first <= day <= permit.days.last
      and permit.stretch_ids.has(stretch_id)
  }
}

// `river` and `all_closures` claim to give just what's saved.
pub spec fn has_lost(db: State, fisher_id: Text, day: Date) -> Bool {
  (any id: Text { has_permit(db, fisher_id, day, id) })
    and (every id: Text {
      if has_permit(db, fisher_id, day, id) { is_closed(db.river(), db.all_closures(), day, id) }
    })
}

// It lists just the season's days that its fisher lost, and each of them once.
pub spec fn has_right_days(db: State, season: SavedSeason, share: Share) -> Bool {
  is_ascending(share.lost_days) and every day: Date {
    share.lost_days.has(day)
      == (season.days.first <= day <= season.days.last and has_lost(db, share.fisher_id, day))
  }
}

spec fn roll_number(db: State, share: Share) -> Int {
  db.fishers.row(share.fisher_id)?.number else 0
}

// Everyone on the roll has one share, and nobody else has any. They're in order of roll number.
pub spec fn follow_the_roll(db: State, shares: [Share]) -> Bool {
  shares.all_distinct(share => share.fisher_id)
    and (every id: Text {
      (db.fishers.row(id) is not none) == any share in shares { share.fisher_id == id }
    })
    and every i in 0..shares.size {
      every j in 0..i { roll_number(db, shares[j]) <= roll_number(db, shares[i]) }
    }
}

// These are the shares that the roll, the permits and the closures give as they stand.
pub spec fn are_due(db: State, season: SavedSeason, shares: [Share]) -> Bool {
  follow_the_roll(db, shares)
    and (every share in shares { has_right_days(db, season, share) })
    and are_in_proportion(shares, season.stock_kg)
    and are_rounded_in_turn(shares, season.stock_kg)
    and are_balanced(shares, season.stock_kg)
    and keep_to_the_shares(shares)
}

pub spec fn advanced_kg(db: State, season_id: Text, fisher_id: Text) -> Int {
  saved_advances(db, season_id, fisher_id).sum(advance => advance.kg)
}

pub spec fn count_the_advances(db: State, season_id: Text, shares: [Share]) -> Bool {
  every share in shares {
    share.advanced_kg == advanced_kg(db, season_id, share.fisher_id)
  }
}

// An advance of `kg` for `day` is within the fisher's balance, within what their days so far have
// earned, and within what they'd earned by that day and not yet had.
pub spec fn may_be_advanced(
  rate: AdvanceRate,
  share: Share,
  earlier: [Advance],
  kg: Int,
  day: Date,
  today: Date,
) -> Bool {
  1 <= kg <= share.balance_kg
    and (share.advanced_kg + kg) * 10 <= earned_tenths(rate, share.lost_days, today)
    and (had_by(earlier, day) + kg) * 10 <= earned_tenths(rate, share.lost_days, day)
}

// `given` has the earlier advances as they were, and one more of `kg` for `day`, in order of day.
pub spec fn has_one_more(earlier: [Advance], given: [Advance], kg: Int, day: Date) -> Bool {
  given.sum(advance => advance.kg) == earlier.sum(advance => advance.kg) + kg
    and given.size == earlier.size + 1
    and given.any(advance => advance.day == day and advance.kg == kg)
    and earlier.all(advance => given.has(advance))
    and every i in 1..given.size { given[i - 1].day <= given[i].day }
}

// Whoever has fewer lost days than earlier still has enough to have earned their advances.
pub spec fn keep_needed_days(earlier: [Share], shares: [Share], rate: AdvanceRate) -> Bool {
  every was in earlier {
    every share in shares {
      if share.fisher_id == was.fisher_id and share.lost_days.size < was.lost_days.size {
        share.advanced_kg * 10 <= rate.units * share.lost_days.size
      }
    }
  }
}

// A season's shares are the saved ones once they're final, and until then those that are due.
pub spec fn are_shares_of(db: State, season_id: Text, shares: [Share]) -> Bool {
  if db.settlements.row(season_id) is some(stored) {
    return stored.read(private_rows.read_as(office)) is some(settled) and shares == settled.shares
  }

  season = db.seasons.row(season_id) else return shares.is_empty()
  are_due(db, season, shares) and count_the_advances(db, season_id, shares)
}

// It's this fisher's share of the season, or none if they have no share in it.
pub spec fn is_share_of(db: State, season_id: Text, fisher_id: Text, found: Share?) -> Bool {
  any shares: List<Share> {
    are_shares_of(db, season_id, shares)
      and found == shares.first_where(share => share.fisher_id == fisher_id)
  }
}

pub spec fn has_saved_waters(db: State, claimant: Claimant) -> Bool {
  every day: Date {
    every id: Text {
      is_permitted(claimant.permits, day, id) == has_permit(db, claimant.fisher_id, day, id)
    }
  }
}

pub proof fn permits_give_waters(db: State, claimant: Claimant) {
  require are_permits_of(db, claimant.fisher_id, claimant.permits)
  claim has_saved_waters(db, claimant)

  prove every day: Date {
    every id: Text {
      is_permitted(claimant.permits, day, id) == has_permit(db, claimant.fisher_id, day, id)
    }
  }
}
