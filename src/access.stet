// Who may see what. Queries get fishers' rows from these functions. One that takes `Staff` gives
// any fisher's, and only an officer's call has one of those. One that takes `User` gives the
// caller's own.
import calls
import server/backend { Staff, User }
import server/private_rows { Private }
import ../share/advance { Advance }
import ../share/waters { Permit }
import ./entitlement
import ./entitlement { are_due, are_permits_of, are_shares_of, is_linked, is_share_of }
import ./relief
import ./relief { Claimant, Share }
import ./state { SavedAdvances, SavedFisher, State }

// The id of the fisher whose account this is, if an officer has linked it to one.
pub fn own_fisher_id(db: State, user: User) -> Text? {
  claim every id: Text { (result == id) == is_linked(db, user.id, id) }

  db.fishers.find(it => it.account, user.id)?.0
}

pub fn fisher(db: State, _: Staff, id: Str) -> SavedFisher {
  db.fishers.get(id) else fail calls.not_found("That fisher isn't on the roll.")
}

// Each fisher and their id.
pub fn roll(db: State, _: Staff) -> List<(Text, SavedFisher)> { db.fishers.all().to_list() }

// Each of the fisher's permits, and its id.
pub fn permits_of(db: State, staff: Staff, fisher_id: Str) -> List<(Text, Permit)> {
  db.permits.all()
    .under(fisher_id)
    .map(row => (row.key().1, open_for_officer(staff, row.value()).permit))
}

pub fn permit(db: State, staff: Staff, fisher_id: Str, id: Str) -> Permit? {
  open_for_officer(staff, try db.permits.get((fisher_id, id))).permit
}

pub fn advances_of(db: State, staff: Staff, season_id: Str, fisher_id: Str) -> SavedAdvances {
  claim result.given == entitlement.saved_advances(db, season_id, fisher_id)

  stored = db.advances.get((season_id, fisher_id)) else return SavedAdvances {}
  open_for_officer(staff, stored)
}

pub fn advanced_in(db: State, staff: Staff, season_id: Str) -> Int {
  rows = db.advances.all().under(season_id).values()
  rows.sum(stored => open_for_officer(staff, stored).total_kg())
}

pub fn has_advance(db: State, staff: Staff, fisher_id: Str) -> Bool {
  db.season_ids().any(id => not advances_of(db, staff, id, fisher_id).given.is_empty())
}

pub fn open_for_officer<T: Copy + Owned>(_: Staff, stored: Private<T>) -> T {
  stored.read(private_rows.read_as(stored.owner)) else panic("that's its owner's reader")
}

// Returns none if the caller isn't on the roll.
pub fn own_permits(db: State, user: User) -> List<Permit>? {
  claim (result is none) == every id: Text { not is_linked(db, user.id, id) }
  claim every id: Text {
    if is_linked(db, user.id, id) { result is some(permits) and are_permits_of(db, id, permits) }
  }

  read_permits(db, try own_fisher_id(db, user))
}

// It's empty if the caller isn't on the roll.
pub fn own_advances(db: State, user: User, season_id: Str) -> List<Advance> {
  claim every id: Text {
    if is_linked(db, user.id, id) { result == entitlement.saved_advances(db, season_id, id) }
  }

  fisher_id = own_fisher_id(db, user) else return []
  stored = db.advances.get((season_id, fisher_id)) else return []
  stored.read(private_rows.read_as(fisher_id))?.given else panic("an invariant checks its owner")
}

pub fn all_shares(db: State, _: Staff, season_id: Str) -> List<Share> {
  claim are_shares_of(db, season_id, result)
  claim if db.settlements.row(season_id) is none and db.seasons.row(season_id) is not none {
    estimate(db, season_id) == result
  }

  shares_in(db, season_id)
}

pub fn share_of(db: State, staff: Staff, season_id: Str, fisher_id: Str) -> Share? {
  claim if result is some(share) { share.fisher_id == fisher_id }
  claim is_share_of(db, season_id, fisher_id, result)

  all_shares(db, staff, season_id).first_where(share => share.fisher_id == fisher_id)
}

pub fn own_share(db: State, user: User, season_id: Str) -> Share? {
  claim if result is some(share) { db.fishers.row(share.fisher_id)?.account_id == user.id }
  claim every id: Text {
    if is_linked(db, user.id, id) { is_share_of(db, season_id, id, result) }
  }

  fisher_id = try own_fisher_id(db, user)
  shares_in(db, season_id).first_where(share => share.fisher_id == fisher_id)
}

pub fn has_final_share(db: State, staff: Staff, fisher_id: Str) -> Bool {
  db.settlements.all()
    .values()
    .any(stored => open_for_officer(staff, stored).has_days_of(fisher_id))
}

// One share depends on everyone's permits and advances, so this reads them all, whoever is asking.
fn shares_in(db: State, season_id: Str) -> List<Share> {
  claim are_shares_of(db, season_id, result)
  claim if db.settlements.row(season_id) is none and db.seasons.row(season_id) is not none {
    estimate(db, season_id) == result
  }

  if db.settlements.get(season_id) is some(stored) {
    return stored.read(private_rows.read_as(state.office))?.shares
      else panic("an invariant checks its owner")
  }

  estimate(db, season_id) else []
}

// Returns none if there's no such season. It's public only for claims, and main.stet's claim stops
// other code from calling it.
pub fn estimate(db: State, season_id: Str) -> List<Share>? {
  claim (result is none) == (db.seasons.row(season_id) is none)
  claim if result is some(shares) {
    db.seasons.row(season_id) is some(season)
      and are_due(db, season, shares)
      and entitlement.count_the_advances(db, season_id, shares)
  }

  season = try db.seasons.get(season_id)
  in_roll_order = db.fishers.all().to_list().sorted_by(((_, fisher)) => fisher.number)
  claimants = in_roll_order.map(((fisher_id, _)) => claimant_of(db, season_id, fisher_id))

  shares = relief.divide(db.river(), db.all_closures(), season.days, season.stock_kg, claimants)

  // Sorting the roll loses nobody, and repeats nobody.
  prove in_roll_order.all_distinct(row => row.0)
  prove every id: Text {
    if db.fishers.row(id) is not none {
      any row in in_roll_order { row.0 == id }
    }
  }

  prove entitlement.follow_the_roll(db, shares)

  // Each share is worked out from its own fisher's permits.
  prove every claimant in claimants { entitlement.has_saved_waters(db, claimant) } by {
    entitlement.permits_give_waters(db, claimant)
  }

  prove every share in shares { entitlement.has_right_days(db, season, share) }
  shares
}

// However each fisher's advances are dated, everyone has the same share and the same balance.
pub proof fn days_move_no_rice(one: State, other: State, season_id: Text) {
  require identical(one.stretches, other.stretches), identical(one.closures, other.closures)
  require identical(one.fishers, other.fishers), identical(one.permits, other.permits)
  require identical(one.seasons, other.seasons)
  require every id: Text {
    entitlement.advanced_kg(one, season_id, id) == entitlement.advanced_kg(other, season_id, id)
  }

  claim if estimate(one, season_id) returns ones and estimate(other, season_id) returns others {
    ones == others
  }

  prove every id: Text {
    if claimant_of(one, season_id, id) returns a and claimant_of(other, season_id, id) returns b {
      identical(a, b)
    }
  }
}

fn claimant_of(db: State, season_id: Str, fisher_id: Str) -> Claimant {
  Claimant {
    fisher_id,
    permits: read_permits(db, fisher_id),
    advanced_kg: db.advanced_kg(season_id, fisher_id),
  }
}

fn read_permits(db: State, fisher_id: Str) -> List<Permit> {
  claim are_permits_of(db, fisher_id, result)

  reader = private_rows.read_as(fisher_id)
  rows = db.permits.all().under(fisher_id).to_list()
  prove every (key, stored) in rows {
    entitlement.saved_permit(db, fisher_id, key.1) == stored.read(reader)?.permit
  }

  rows.filter_map(((_, stored)) => stored.read(reader)?.permit)
}
