// What the server saves. Rows are held in memory, and each change is synced to a log on disk before
// the reply is sent.
part rules

import time { Date }
import server/members
import server/private_rows { Private }
import server/saved_state
import server/store
import ../share/advance { Advance, AdvanceRate }
import ../share/calendar { Period, day_in_bangladesh, is_ascending }
import ../share/closing { Closure }
import ../share/river { River, Stretch }
import ../share/waters { Permit }
import ./access
import ./entitlement
import ./relief
import ./relief { Kilograms, Share }
import ./roles { Role }

// A form shows the message that follows each `where`.
pub type UserName = Text
  where not it.is_blank() and it.char_count() <= 100, "Enter a name of up to 100 characters."

pub type StretchName = Text
  where not it.is_blank() and it.char_count() <= 40, "Enter a name of up to 40 characters."

pub data SavedStretch { name: StretchName, flows_into: Text? }

pub data SavedClosure { closure: Closure }

pub data ClosureIndexes { stretch: store.Index<Text> }

pub ClosureIndexes is store.Indexes<Text, SavedClosure> {
  fn add_keys(edit self, _id: Text, saved: SavedClosure) { @stretch.add(saved.closure.stretch_id) }
}

pub type Village = Text where it.char_count() <= 60, "Keep the village to 60 characters."

pub data SavedFisher { number: Int, name: UserName, village: Village, account_id: Text? }

pub data FisherIndexes { account: store.Index<Text> }

pub FisherIndexes is store.Indexes<Text, SavedFisher> {
  fn add_keys(edit self, _id: Text, fisher: SavedFisher) {
    if fisher.account_id is some(account_id) { @account.add_unique(account_id) }
  }
}

pub data SavedPermit { permit: Permit }

pub data PermitIndexes { stretch: store.Index<Text> }

pub PermitIndexes is store.Indexes<(Text, Text), Private<SavedPermit>> {
  fn add_keys(edit self, _key: (Text, Text), stored: Private<SavedPermit>) {
    for id in stored.read_for_index(@stretch).permit.stretch_ids { @stretch.add(id) }
  }
}

pub type SeasonName = Text
  where not it.is_blank() and it.char_count() <= 60, "Enter a name of up to 60 characters."

pub data SavedSeason {
  name: SeasonName,
  days: Period,
  stock_kg: Kilograms,
  advance_rate: AdvanceRate = 0,
} where days.fits_in_a_year()

// One fisher's advances in one season, by day and then in the order entered. `changes` counts each
// one that was given or undone, so it shows whether a screen is behind. The row stays when its last
// advance is undone.
pub data SavedAdvances { given: List<Advance> = [], changes: Int = 0 }

pub fn SavedAdvances.total_kg(self) -> Int { @given.sum(advance => advance.kg) }

// A season's shares and balances, as they were when an officer made them final.
pub data Settlement { stock_kg: Kilograms, shares: List<Share> }
  where shares.sum(share => share.kg)
    == if shares.all(share => share.lost_days.is_empty()) { 0 } else { stock_kg }

pub fn Settlement.has_days_of(self, fisher_id: Str) -> Bool {
  @shares.any(share => share.fisher_id == fisher_id and not share.lost_days.is_empty())
}

pub fn Settlement.has_rice_for(self, fisher_id: Str) -> Bool {
  @shares.any(share => share.fisher_id == fisher_id and share.balance_kg > 0)
}

// It has each fisher once, and each of their days once and within the season. Each share is less
// than a kilogram from its proportion, so none is negative or goes to someone who lost no day.
pub fn Settlement.is_sound(self, season: Period) -> Bool {
  claim if @shares.all_distinct(share => share.fisher_id)
      and relief.are_in_proportion(@shares, @stock_kg)
      and (every share in @shares {
        is_ascending(share.lost_days) and share.lost_days.all(day => season.has(day))
      }) {
    result
  }

  all_lost = @shares.sum(share => Int(share.lost_days.size))
  Set.of(@shares.map(share => share.fisher_id)).size == @shares.size and @shares.all(share => {
    Share { lost_days, kg, .. } = share
    exact = i128(@stock_kg) * i128(lost_days.size)
    are_days_of(season, lost_days)
      and if all_lost == 0 {
        kg == 0
      } else {
        (i128(kg) - 1) * all_lost < exact < (i128(kg) + 1) * all_lost
      }
  })
}

fn are_days_of(season: Period, days: [Date]) -> Bool {
  claim if is_ascending(days) and days.all(day => season.has(day)) { result }

  for i, day in days {
    if not season.has(day) or (i > 0 and day <= days[i - 1]) { return false }
  }

  true
}

// The owner of the private rows that belong to no one fisher.
pub const office = "office"

// A fisher's final balance has been handed over. If that's undone and done again, `id` tells the
// two apart. It's "" in rows from before it was added.
pub data Collection { day: Date, officer_id: Text, id: Text = "" }

pub data Entry { at: Moment, officer_id: Text, what: Text, was: Text, is_now: Text }

pub type State {
  // By account id. Show these to others, and not email addresses.
  pub names: store.Table<Text, UserName> = store.Table(),
  pub stretches: store.Table<Text, SavedStretch> = store.Table(),
  pub closures: store.Table<Text, SavedClosure, store.InMemory, ClosureIndexes> = store.Table(),
  pub fishers: store.Table<Text, SavedFisher, store.InMemory, FisherIndexes> = store.Table(),
  pub last_roll_number: Int = 0,

  // By fisher and id. They're private, since anyone's lost days can be worked out from them.
  pub permits: store.Table<(Text, Text), Private<SavedPermit>, store.InMemory, PermitIndexes> =
    store.Table(),
  pub seasons: store.Table<Text, SavedSeason> = store.Table(),
  pub settlements: store.Table<Text, Private<Settlement>> = store.Table(),  // by season
  pub collections: store.Table<(Text, Text), Collection> = store.Table(),  // by season and fisher
  pub advances: store.Table<(Text, Text), Private<SavedAdvances>> = store.Table(),  // likewise
  pub record: store.Table<Text, Private<Entry>> = store.Table(),  // oldest first
}

pub State is store.Tables

pub const database = saved_state.Database<State>.new()

// Users sign in with an email address that they've shown is theirs. Their session is in a cookie.
pub const store_options: saved_state.Options = saved_state.Options {
  members: members.Options {
    token_transport: :cookie,
    names: :confirmed_emails,
    // So that an admin who leaves can be removed by another. Any admin can then demote or disable
    // the rest.
    top_role: Role.admin.rank(),
  },
}

fn State.as_river(self) -> River? {
  River.from_stretches(@stretches.all().to_list().map(((id, saved)) => {
    Stretch { id, name: saved.name, flows_into: saved.flows_into }
  }))
}

pub fn State.river(self) -> River {
  // It has just the saved stretches, each flowing where its row says.
  claim every stretch: Stretch {
    result.stretches.has(stretch)
      == (@stretches.row(stretch.id) is some(saved)
        and saved.name == stretch.name
        and saved.flows_into == stretch.flows_into)
  }

  @as_river() else panic("an invariant keeps the river whole")
}

pub fn State.all_closures(self) -> List<Closure> {
  claim every closure: Closure {
    result.has(closure) == any id: Text { @closures.row(id)?.closure == closure }
  }

  @closures.all().values().map(saved => saved.closure)
}

// It opens a private row, so main.stet's claim limits who may call it.
pub fn State.advanced_kg(self, season_id: Str, fisher_id: Str) -> Int {
  @advances.read((season_id, fisher_id), stored => {
    stored.read(private_rows.read_as(fisher_id))?.total_kg()
      else panic("an invariant checks its owner")
  }) else 0
}

// The latest season comes first.
pub fn State.season_ids(self) -> List<Text> {
  claim every id: Text { result.has(id) == (@seasons.row(id) is not none) }
  claim every i in 1..result.size {
    @seasons.row(result[i - 1]) is some(later)
      and @seasons.row(result[i]) is some(earlier)
      and earlier.days.first <= later.days.first
  }

  by_date = @seasons.all().to_list().sorted_by(((_, season)) => season.days.first)
  prove every id: Text {
    if @seasons.row(id) is not none {
      any row in by_date { row.0 == id }
    }
  }

  prove every (id, season) in by_date { @seasons.row(id) == season }
  prove every i in 1..by_date.size { by_date[i - 1].1.days.first <= by_date[i].1.days.first }
  ids = by_date.map(((id, _)) => id).reversed()
  prove every i, id in ids { @seasons.row(id) == by_date[ids.size - 1 - i].1 }
  ids
}

pub fn State.season_overlapping(self, days: Period, except_id: Str) -> SavedSeason? {
  // Both the mutations and the invariant rely on this to find any season that shares a day.
  claim (result is none) == every id: Text {
    if id != except_id and @seasons.row(id) is some(other) {
      other.days.last < days.first or days.last < other.days.first
    }
  }

  rows = @seasons.all().to_list()
  prove every (id, season) in rows { @seasons.row(id) == season }
  rows.first_where(((id, season)) => id != except_id and season.days.overlaps(days))?.1
}
