// Each season's shares of rice.
import fields
import server/backend { Staff }
import ./access
import ./seasons
import ./seasons { Season }
import ./state { State }

pub data SheetRow {
  key fisher_id: Text,
  number: Int,
  name: Text,
  village: Text,
  days_lost: Int,
  kg: Int,
}

pub SheetRow is fields.Fields

// It has a row for everyone on the roll.
pub data Sheet { season: Season, rows: List<SheetRow> }

export query sheet(staff: Staff, db: State, season_id: Text) -> Sheet {
  season = seasons.find(db, season_id)
  shares = Map.of(access.all_shares(db, staff, season_id), share => (share.fisher_id, share))
  rows = access.roll(db, staff).map(((fisher_id, fisher)) => SheetRow {
    fisher_id,
    number: fisher.number,
    name: fisher.name,
    village: fisher.village,
    days_lost: shares.get(fisher_id)?.lost_days.size else 0,
    kg: shares.get(fisher_id)?.kg else 0,
  })

  Sheet { season, rows }
}
