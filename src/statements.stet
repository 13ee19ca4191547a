// What one fisher is told about their rice. It leaves out the stock and everyone else's days, from
// which the others' shares could be worked out.
import time { Date }
import server/backend { Staff, User }
import ../share/calendar { Period }
import ./access
import ./entitlement { is_linked, is_share_of }
import ./relief { Share }
import ./state { State }

pub data Statement {
  key season_id: Text,
  season_name: Text,
  season_days: Period,
  is_final: Bool,
  lost_days: List<Date>,
  kg: Int,
  collected_on: Date?,
}

// Every part of it is about this fisher, or is the season's name, days and whether it's final.
spec fn is_statement_of(db: State, fisher_id: Text, statement: Statement) -> Bool {
  // A new field won't compile until it's listed here.
  Statement { season_id, season_name, season_days, is_final, lost_days, kg, collected_on } =
    statement
  season = db.seasons.row(season_id) else return false
  season_name == season.name
    and season_days == season.days
    and is_final == (db.settlements.row(season_id) is not none)
    and is_share_of(db, season_id, fisher_id, Share { fisher_id, lost_days, kg })
    and collected_on == db.collections.row((season_id, fisher_id))?.day
}

spec fn accounts_for(statements: [Statement], season_id: Text) -> Bool {
  any statement in statements { statement.season_id == season_id }
}

// They're all this fisher's, and leave out no season.
spec fn are_statements_of(db: State, fisher_id: Text, statements: [Statement]) -> Bool {
  (every statement in statements { is_statement_of(db, fisher_id, statement) }) and every id: Text {
    if db.seasons.row(id) is not none { accounts_for(statements, id) }
  }
}

// The latest season comes first. It's empty for someone who isn't on the roll.
export query mine(user: User, db: State) -> List<Statement> {
  claim succeeds and (result.is_empty() or any id: Text { is_linked(db, user.id, id) })
  claim every id: Text {
    if is_linked(db, user.id, id) { succeeds and are_statements_of(db, id, result) }
  }

  fisher_id = access.own_fisher_id(db, user) else return []
  season_ids = db.season_ids()
  found = season_ids.map(id => statement(db, id, fisher_id, access.own_share(db, user, id)))
  prove is_linked(db, user.id, fisher_id)
  prove every id in season_ids {
    is_share_of(db, id, fisher_id, access.own_share(db, user, id))
  }

  prove every id in season_ids { db.seasons.row(id) is not none }
  prove every i, it in found { is_found_for(db, season_ids[i], fisher_id, it) }
  proof make_up_all(db, fisher_id, season_ids, found)
  found.filter_map(it => it)
}

export query of_fisher(staff: Staff, db: State, fisher_id: Text) -> List<Statement> {
  claim succeeds and are_statements_of(db, fisher_id, result)

  season_ids = db.season_ids()
  found =
    season_ids.map(id => statement(db, id, fisher_id, access.share_of(db, staff, id, fisher_id)))
  prove every id in season_ids {
    is_share_of(db, id, fisher_id, access.share_of(db, staff, id, fisher_id))
  }

  prove every id in season_ids { db.seasons.row(id) is not none }
  prove every i, it in found { is_found_for(db, season_ids[i], fisher_id, it) }
  proof make_up_all(db, fisher_id, season_ids, found)
  found.filter_map(it => it)
}

// It's the fisher's statement for this season, or none if they have no share in it.
spec fn is_found_for(db: State, season_id: Text, fisher_id: Text, found: Statement?) -> Bool {
  statement = found else return is_share_of(db, season_id, fisher_id, none)
  statement.season_id == season_id and is_statement_of(db, fisher_id, statement)
}

// If each season's statement is right, so is the list of those that there are.
proof fn make_up_all(db: State, fisher_id: Text, season_ids: [Text], found: [Statement?]) {
  require found.size == season_ids.size
  require every id: Text { season_ids.has(id) == (db.seasons.row(id) is not none) }
  require every i, it in found { is_found_for(db, season_ids[i], fisher_id, it) }
  claim are_statements_of(db, fisher_id, found.filter_map(it => it))

  present = found.filter_map(it => it)
  prove every it in present {
    any i in 0..found.size { identical(found[i], some(it)) }
  }

  prove every it in present { is_statement_of(db, fisher_id, it) }
  prove every i, it in found {
    if it is not none {
      any other in present { other.season_id == season_ids[i] }
    }
  }

  prove every id in season_ids { accounts_for(present, id) }
}

// It's public only for the proof in privacy.stet.
pub fn statement(db: State, season_id: Str, fisher_id: Str, found: Share?) -> Statement? {
  claim if db.seasons.row(season_id) is not none and is_share_of(db, season_id, fisher_id, found) {
    is_found_for(db, season_id, fisher_id, result)
  }

  (share, season) = (try found, try db.seasons.get(season_id))
  Statement {
    season_id,
    season_name: season.name,
    season_days: season.days,
    is_final: db.settlements.has(season_id),
    lost_days: share.lost_days,
    kg: share.kg,
    collected_on: db.collections.get((season_id, fisher_id))?.day,
  }
}
