// What one fisher is told about their rice. It leaves out the stock and everyone else's days, from
// which the others' shares could be worked out.
import time { Date }
import server/backend { Staff, User }
import ../share/calendar { Period }
import ./access
import ./relief { Share }
import ./seasons
import ./state { State }

pub data Statement {
  key season_id: Text,
  season_name: Text,
  season_days: Period,
  is_final: Bool,
  lost_days: List<Date>,
  kg: Int,
  collected_on: Date?,
}

// The latest season comes first. It's empty for someone who isn't on the roll.
export query mine(user: User, db: State) -> List<Statement> {
  db.season_ids().filter_map(id => statement(db, id, try access.own_share(db, user, id)))
}

export query of_fisher(staff: Staff, db: State, fisher_id: Text) -> List<Statement> {
  db.season_ids().filter_map(id => statement(db, id, try access.share_of(db, staff, id, fisher_id)))
}

fn statement(db: State, season_id: Str, share: Share) -> Statement {
  season = seasons.find(db, season_id)
  Statement {
    season_id,
    season_name: season.details.name,
    season_days: season.details.days,
    is_final: season.is_final,
    lost_days: share.lost_days,
    kg: share.kg,
    collected_on: db.collections.get((season_id, share.fisher_id))?.day,
  }
}
