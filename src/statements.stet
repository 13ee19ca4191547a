// What one fisher is told about their rice. It leaves out the stock and everyone else's days, from
// which the others' shares could be worked out.
import time { Date }
import server/backend { Staff, User }
import ../share/advance { Advance, AdvanceRate }
import ../share/calendar { Period }
import ./access
import ./entitlement { is_linked, is_share_of, saved_advances }
import ./relief { Share }
import ./state { State }

// The page works out what they may have now. If this took the time, every fisher's screen would
// have all the shares worked out again every two seconds.
pub data Statement {
  key season_id: Text,
  season_name: Text,
  season_days: Period,
  advance_rate: AdvanceRate,
  is_final: Bool,
  lost_days: List<Date>,
  kg: Int,
  advances: List<Advance>,
  balance_kg: Int,
  collected_on: Date?,
}

// Every part of it is about this fisher, or is the season's name, days, rate and whether it's
// final.
spec fn is_statement_of(db: State, fisher_id: Text, share: Share?, statement: Statement) -> Bool {
  is_share_of(db, statement.season_id, fisher_id, share)
    and tells_of(db, fisher_id, share, statement)
}

spec fn tells_of(db: State, fisher_id: Text, share: Share?, statement: Statement) -> Bool {
  // A new field won't compile until it's listed here.
  Statement {
    season_id,
    season_name,
    season_days,
    advance_rate,
    is_final,
    lost_days,
    kg,
    advances,
    balance_kg,
    collected_on,
  } = statement

  season = db.seasons.row(season_id) else return false
  season_name == season.name
    and season_days == season.days
    and advance_rate == season.advance_rate
    and advances == saved_advances(db, season_id, fisher_id)
    and is_final == (db.settlements.row(season_id) is not none)
    and collected_on == db.collections.row((season_id, fisher_id))?.day
    and match share {
      some(own) => lost_days == own.lost_days and kg == own.kg and balance_kg == own.balance_kg
      none => lost_days.is_empty() and kg == 0 and balance_kg == 0
    }
}

spec fn has_every_season(db: State, statements: [Statement]) -> Bool {
  every id: Text {
    if db.seasons.row(id) is not none {
      any statement in statements { statement.season_id == id }
    }
  }
}

// The latest season comes first. It's empty for someone who isn't on the roll.
export query mine(user: User, db: State) -> List<Statement> {
  claim succeeds and (result.is_empty() or any id: Text { is_linked(db, user.id, id) })
  claim every id: Text {
    if is_linked(db, user.id, id) {
      succeeds and has_every_season(db, result) and every it in result {
        is_statement_of(db, id, access.own_share(db, user, it.season_id), it)
      }
    }
  }

  fisher_id = access.own_fisher_id(db, user) else return []
  season_ids = db.season_ids()
  found = season_ids.map(id => own_statement(db, user, id, fisher_id))
  prove is_linked(db, user.id, fisher_id)
  prove every id in season_ids {
    is_share_of(db, id, fisher_id, access.own_share(db, user, id))
  }

  prove every i, it in found {
    it.season_id == season_ids[i]
      and tells_of(db, fisher_id, access.own_share(db, user, season_ids[i]), it)
  }

  found
}

// This is public only for the proof in privacy.stet.
pub fn own_statement(db: State, user: User, season_id: Text, fisher_id: Text) -> Statement {
  proved require is_linked(db, user.id, fisher_id)

  advances = access.own_advances(db, user, season_id)
  statement(db, season_id, fisher_id, access.own_share(db, user, season_id), advances)
}

export query of_fisher(staff: Staff, db: State, fisher_id: Text) -> List<Statement> {
  claim succeeds and has_every_season(db, result) and every it in result {
    is_statement_of(db, fisher_id, access.share_of(db, staff, it.season_id, fisher_id), it)
  }

  season_ids = db.season_ids()
  found = season_ids.map(id => {
    advances = access.advances_of(db, staff, id, fisher_id).given
    statement(db, id, fisher_id, access.share_of(db, staff, id, fisher_id), advances)
  })

  prove every id in season_ids {
    is_share_of(db, id, fisher_id, access.share_of(db, staff, id, fisher_id))
  }

  prove every i, it in found {
    it.season_id == season_ids[i]
      and tells_of(db, fisher_id, access.share_of(db, staff, season_ids[i], fisher_id), it)
  }

  found
}

// A fisher who was enrolled after the shares were final has no share.
fn statement(
  db: State,
  season_id: Str,
  fisher_id: Str,
  share: Share?,
  advances: List<Advance>,
) -> Statement {
  proved require advances == saved_advances(db, season_id, fisher_id)
  claim result.season_id == season_id and tells_of(db, fisher_id, share, result)

  season = db.seasons.get(season_id) else panic("the id is a saved season's")
  Statement {
    season_id,
    season_name: season.name,
    season_days: season.days,
    advance_rate: season.advance_rate,
    is_final: db.settlements.has(season_id),
    lost_days: share?.lost_days else [],
    kg: share?.kg else 0,
    advances,
    balance_kg: share?.balance_kg else 0,
    collected_on: db.collections.get((season_id, fisher_id))?.day,
  }
}
