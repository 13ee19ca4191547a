// What the server saves, and the rules that it follows. Rows are held in memory, and each change is
// synced to a log on disk before the reply is sent.
import server/members
import server/private_rows { Private }
import server/saved_state
import server/store
import ../share/calendar { Period }
import ../share/closing { Closure }
import ../share/river { River, Stretch }
import ../share/waters { Permit }
import ./relief { Kilograms }
import ./roles { Role }

// A form shows the message that follows each `where`.
pub type UserName = Text
  where not it.is_blank() and it.char_count() <= 100, "Enter a name of up to 100 characters."

pub type StretchName = Text
  where not it.is_blank() and it.char_count() <= 40, "Enter a name of up to 40 characters."

pub data SavedStretch { name: StretchName, flows_into: Text? }

pub data SavedClosure { closure: Closure }

pub data ClosureIndexes { stretch: store.Index<Text> }

pub ClosureIndexes is store.Indexes<Text, SavedClosure> {
  fn add_keys(edit self, _id: Text, saved: SavedClosure) { @stretch.add(saved.closure.stretch_id) }
}

pub type Village = Text where it.char_count() <= 60, "Keep the village to 60 characters."

pub data SavedFisher { number: Int, name: UserName, village: Village, account_id: Text? }

pub data FisherIndexes { account: store.Index<Text> }

pub FisherIndexes is store.Indexes<Text, SavedFisher> {
  fn add_keys(edit self, _id: Text, fisher: SavedFisher) {
    if fisher.account_id is some(account_id) { @account.add_unique(account_id) }
  }
}

pub data SavedPermit { permit: Permit }

pub data PermitIndexes { stretch: store.Index<Text> }

pub PermitIndexes is store.Indexes<(Text, Text), Private<SavedPermit>> {
  fn add_keys(edit self, _key: (Text, Text), stored: Private<SavedPermit>) {
    for id in stored.read_for_index(@stretch).permit.stretch_ids { @stretch.add(id) }
  }
}

pub type SeasonName = Text
  where not it.is_blank() and it.char_count() <= 60, "Enter a name of up to 60 characters."

pub data SavedSeason { name: SeasonName, days: Period, stock_kg: Kilograms }
  where days.fits_in_a_year()

pub type State {
  // By account id. Show these to others, and not email addresses.
  pub names: store.Table<Text, UserName> = store.Table(),
  pub stretches: store.Table<Text, SavedStretch> = store.Table(),
  pub closures: store.Table<Text, SavedClosure, store.InMemory, ClosureIndexes> = store.Table(),
  pub fishers: store.Table<Text, SavedFisher, store.InMemory, FisherIndexes> = store.Table(),
  pub last_roll_number: Int = 0,

  // By fisher and id. They're private, since anyone's lost days can be worked out from them.
  pub permits: store.Table<(Text, Text), Private<SavedPermit>, store.InMemory, PermitIndexes> =
    store.Table(),
  pub seasons: store.Table<Text, SavedSeason> = store.Table(),
}

pub State is store.Tables

pub const database = saved_state.Database<State>.new()

// Users sign in with an email address that they've shown is theirs. Their session is in a cookie.
pub const store_options: saved_state.Options = saved_state.Options {
  members: members.Options {
    token_transport: :cookie,
    names: :confirmed_emails,
    // So that an admin who leaves can be removed by another. Any admin can then demote or disable
    // the rest, so say that in your README.
    top_role: Role.admin.rank(),
  },
}

pub State is saved_state.Stored {
  keeps_members = true
  keeps_jobs = true
  staff_role = Role.officer.rank()  // The lowest rank for an export that takes `Staff`.

  // This runs after every change, whichever mutation made it. If a rule is broken, nothing is
  // saved. Each `proved require` has the prover show that no mutation breaks that rule.
  fn rules(before: State, after: State, edit tx: saved_state.Tx) {
    State { names, stretches, closures, fishers, last_roll_number, permits, seasons } = after
    is_officer = tx.role >= Role.officer.rank()

    only_own_name = names.all_changes(before.names, (member_id, _, _) => member_id == tx.user_id)
    tx.guard_rule("only officers set someone else's name", only_own_name or is_officer)

    by_officer = stretches.all_changes(before.stretches, (_, _, _) => is_officer)
      and closures.all_changes(before.closures, (_, _, _) => is_officer)
      and fishers.all_changes(before.fishers, (_, _, _) => is_officer)
      and (last_roll_number == before.last_roll_number or is_officer)
      and permits.all_changes(before.permits, (_, _, _) => is_officer)
      and seasons.all_changes(before.seasons, (_, _, _) => is_officer)
    kept_by_officer = tx.keeps_rule("only officers change the board", by_officer)
    proved require kept_by_officer
  }

  // These are tested after every change too, and on all the rows when a new release starts.
  fn invariants(before: State, after: State, edit checks: saved_state.Checks) {
    State { stretches, closures, fishers, permits, seasons, .. } = after

    is_same_river = stretches.all_changes(before.stretches, (_, _, _) => false)
    checks.guard_rule("the stretches make a river", is_same_river or after.as_river() is not none)

    closes_a_stretch = closures.all_new_values(
      before.closures,
      saved => saved.closure.stretch_id,
      id => stretches.has(id),
    )
    checks.guard_rule("a closure's stretch exists", closes_a_stretch)

    none_left_behind = stretches.all_changes(before.stretches, (id, _, _) => {
      stretches.has(id)
        or closures.count_by(it => it.stretch, id) + permits.count_by(it => it.stretch, id) == 0
    })

    checks.guard_rule("a stretch that's in use isn't removed", none_left_behind)

    permits_fit = permits.all_changes(before.permits, ((fisher_id, _), _, new_row) => {
      stored = new_row else return true
      saved = stored.read(private_rows.read_as(fisher_id)) else return false
      fishers.has(fisher_id) and saved.permit.stretch_ids.all(id => stretches.has(id))
    })

    checks.guard_rule("a permit's fisher and stretches exist", permits_fit)

    holders_stay = fishers.all_changes(
      before.fishers,
      (id, _, _) => fishers.has(id) or permits.count_under(id) == 0,
    )
    checks.guard_rule("a fisher who has a permit isn't removed", holders_stay)

    seasons_are_apart = seasons.all_changes(before.seasons, (id, _, new_season) => {
      season = new_season else return true
      after.season_overlapping(season.days, except_id: id) is none
    })

    checks.guard_rule("no day is in two seasons", seasons_are_apart)
  }
}

fn State.as_river(self) -> River? {
  River.from_stretches(@stretches.all().to_list().map(((id, saved)) => {
    Stretch { id, name: saved.name, flows_into: saved.flows_into }
  }))
}

pub fn State.river(self) -> River { @as_river() else panic("an invariant keeps the river whole") }

pub fn State.all_closures(self) -> List<Closure> {
  @closures.all().values().map(saved => saved.closure)
}

// The latest season comes first.
pub fn State.season_ids(self) -> List<Text> {
  @seasons.all()
    .to_list()
    .sorted_by(((_, season)) => season.days.first)
    .reversed()
    .map(((id, _)) => id)
}

pub fn State.season_overlapping(self, days: Period, except_id: Str) -> SavedSeason? {
  @seasons.all()
    .to_list()
    .first_where(((id, season)) => id != except_id and season.days.overlaps(days))?.1
}
