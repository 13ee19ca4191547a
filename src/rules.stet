// The rules that every change to the saved data has to follow. `rules` and `invariants` list them,
// and the functions below say what each one means.
part of state

pub State is saved_state.Stored {
  keeps_members = true
  keeps_jobs = true
  staff_role = Role.officer.rank()  // The lowest rank for an export that takes `Staff`.

  // This runs after every change, whichever mutation made it. If a rule is broken, nothing is
  // saved. Each `proved require` has the prover show that no mutation breaks that rule.
  //
  // Those lines have to be here, and not in a helper. The prover would then ask this function to
  // meet them for any two states at all, and not ask the mutations.
  fn rules(before: State, after: State, edit tx: saved_state.Tx) {
    is_officer = tx.role >= Role.officer.rank()
    only_own_name = sets_only_own_name(before, after, tx.user_id)
    tx.guard_rule("only officers set someone else's name", only_own_name or is_officer)

    is_same_board = after.has_same_board(before)
    by_officer = is_officer or (is_same_board and after.has_same_record(before))
    kept_by_officer = tx.keeps_rule("only officers change the board", by_officer)
    proved require kept_by_officer

    recorded = is_recorded(before, after, is_same_board)
    kept_record = tx.keeps_rule("each change adds to the record, which is never edited", recorded)
    proved require kept_record

    signed = is_signed(before, after, tx.user_id, tx.now)
    tx.guard_rule("an entry of the record says who made the change, and when", signed)

    waits = waits_for_the_end(before, after, tx.now)
    kept_waiting = tx.keeps_rule("shares aren't final until the season is over", waits)
    proved require kept_waiting

    stays = stays_final(before, after)
    kept_final =
      tx.keeps_rule("final shares don't change, and stay final once a balance is collected", stays)
    proved require kept_final

    once = is_collected_once(before, after)
    kept_once = tx.keeps_rule("a balance is collected once, and only when it's final", once)
    proved require kept_once

    until_final = advances_only_until_final(before, after)
    kept_until_final = tx.keeps_rule("advances don't change once the shares are final", until_final)
    proved require kept_until_final

    dated = has_none_postdated(before, after, tx.now)
    kept_dated = tx.keeps_rule("no advance is dated after the day that it's entered", dated)
    proved require kept_dated

    advances_stay = removes_only_empty_rows(before, after)
    tx.guard_rule("advances aren't removed along with their season", advances_stay)

    // These are only proved, since testing them would mean working out all the shares again. The
    // `if` leaves out the tests that break a rule on purpose.
    if not tx.skips_proof {
      proved require makes_the_estimate_final(before, after)
      proved require new_dates_keep_needed_days(before, after)
    }
  }

  // These are tested after every change too, and on all the rows when a new release starts.
  fn invariants(before: State, after: State, edit checks: saved_state.Checks) {
    checks.guard_rule("the stretches make a river", makes_a_river(before, after))
    kept_closures = checks.keeps_rule("a closure's stretch exists", closures_fit(before, after))
    proved require kept_closures

    checks.guard_rule("a stretch that's in use isn't removed", used_stretches_stay(before, after))
    checks.guard_rule("a permit's fisher and stretches exist", permits_fit(before, after))
    holders = holders_stay(before, after)
    checks.guard_rule("a fisher who has a permit or a final share isn't removed", holders)
    checks.guard_rule("no day is in two seasons", seasons_are_apart(before, after))

    own_stock = divides_own_stock(before, after)
    kept_own_stock = checks.keeps_rule("final shares divide the season's own stock", own_stock)
    proved require kept_own_stock

    sound = final_shares_are_sound(before, after)
    kept_sound = checks.keeps_rule(
      "final shares go to fishers on the roll, by their days in the season",
      sound,
    )
    proved require kept_sound

    has_rice = collectors_have_rice(before, after)
    kept_rice = checks.keeps_rule("only a fisher on the roll who has rice collects any", has_rice)
    proved require kept_rice

    checks.guard_rule("an advance's season and fisher exist", advances_fit(before, after))
    checks.guard_rule("no more rice is handed out than the stock", is_within_stock(before, after))
  }
}

// ## Who made a change

fn sets_only_own_name(before: State, after: State, user_id: Str) -> Bool {
  after.names.all_changes(before.names, (member_id, _, _) => member_id == user_id)
}

// The board is everything that officers look after, apart from accounts.
fn State.has_same_board(self, before: State) -> Bool {
  // A new table won't compile until it's listed here.
  State {
    stretches,
    closures,
    fishers,
    last_roll_number,
    permits,
    seasons,
    settlements,
    collections,
    advances,
    names: _,
    record: _,
  } = self

  stretches.all_changes(before.stretches, (_, _, _) => false)
    and closures.all_changes(before.closures, (_, _, _) => false)
    and fishers.all_changes(before.fishers, (_, _, _) => false)
    and last_roll_number == before.last_roll_number
    and permits.all_changes(before.permits, (_, _, _) => false)
    and seasons.all_changes(before.seasons, (_, _, _) => false)
    and settlements.all_changes(before.settlements, (_, _, _) => false)
    and collections.all_changes(before.collections, (_, _, _) => false)
    and advances.all_changes(before.advances, (_, _, _) => false)
}

fn State.has_same_record(self, before: State) -> Bool {
  @record.all_changes(before.record, (_, _, _) => false)
}

fn is_recorded(before: State, after: State, is_same_board: Bool) -> Bool {
  (is_same_board or after.record.size() > before.record.size())
    and after.record.all_old_rows(before.record, _ => false)
}

fn is_signed(before: State, after: State, user_id: Str, now: Moment) -> Bool {
  after.record.all_changes(before.record, (_, _, new_row) => {
    stored = new_row else return true
    office_row(stored) is some(entry) and entry.officer_id == user_id and entry.at == now
  })
}

// ## The river, its closures and the permits

fn makes_a_river(before: State, after: State) -> Bool {
  is_same_river = after.stretches.all_changes(before.stretches, (_, _, _) => false)
  is_same_river or after.as_river() is not none
}

fn closures_fit(before: State, after: State) -> Bool {
  State { stretches, closures, .. } = after
  closures.all_new_values(
    before.closures,
    saved => saved.closure.stretch_id,
    id => stretches.has(id),
  )
}

fn used_stretches_stay(before: State, after: State) -> Bool {
  State { stretches, closures, permits, .. } = after
  stretches.all_changes(before.stretches, (id, _, _) => {
    stretches.has(id)
      or closures.count_by(it => it.stretch, id) + permits.count_by(it => it.stretch, id) == 0
  })
}

fn permits_fit(before: State, after: State) -> Bool {
  State { stretches, fishers, permits, .. } = after
  permits.all_changes(before.permits, ((fisher_id, _), _, new_row) => {
    stored = new_row else return true
    saved = stored.read(private_rows.read_as(fisher_id)) else return false
    fishers.has(fisher_id) and saved.permit.stretch_ids.all(id => stretches.has(id))
  })
}

fn holders_stay(before: State, after: State) -> Bool {
  State { fishers, permits, settlements, .. } = after
  fishers.all_changes(before.fishers, (id, _, _) => {
    if fishers.has(id) { return true }
    permits.count_under(id) == 0
      and settlements.all().values().all(stored => office_row(stored)?.has_days_of(id) == false)
  })
}

// ## A season's dates

fn seasons_are_apart(before: State, after: State) -> Bool {
  after.seasons.all_changes(before.seasons, (id, _, new_season) => {
    season = new_season else return true
    after.season_overlapping(season.days, except_id: id) is none
  })
}

// Days that are cut from a season can go in another, which would pay for them again. So a change of
// dates never takes away days that a fisher's advances need.
spec fn new_dates_keep_needed_days(before: State, after: State) -> Bool {
  every id: Text {
    if before.seasons.row(id) is some(was)
        and after.seasons.row(id) is some(season)
        and season.days != was.days {
      access.estimate(before, id) is some(earlier)
        and access.estimate(after, id) is some(shares)
        and entitlement.keep_needed_days(earlier, shares, season.advance_rate)
    }
  }
}

// ## Final shares, and collecting their balances

fn waits_for_the_end(before: State, after: State, now: Moment) -> Bool {
  after.settlements.all_changes(before.settlements, (id, _, new_row) => {
    new_row is none
      or (after.seasons.get(id) is some(season) and season.days.is_over(day_in_bangladesh(now)))
  })
}

// The shares that are made final are that moment's estimate.
spec fn makes_the_estimate_final(before: State, after: State) -> Bool {
  every id: Text {
    if before.settlements.row(id) is none and after.settlements.row(id) is some(stored) {
      office_row(stored) is some(settled) and access.estimate(before, id) == settled.shares
    }
  }
}

fn divides_own_stock(before: State, after: State) -> Bool {
  after.settlements.all_changes(before.settlements, (id, _, new_row) => {
    stored = new_row else return true
    office_row(stored) is some(settled) and after.seasons.get(id)?.stock_kg == settled.stock_kg
  })
}

fn final_shares_are_sound(before: State, after: State) -> Bool {
  State { fishers, seasons, settlements, .. } = after
  settlements.all_changes(before.settlements, (id, _, new_row) => {
    stored = new_row else return true
    settled = office_row(stored) else return false
    seasons.get(id) is some(season)
      and settled.is_sound(season.days)
      and settled.shares.all(share => share.lost_days.is_empty() or fishers.has(share.fisher_id))
  })
}

fn stays_final(before: State, after: State) -> Bool {
  after.settlements.all_changes(before.settlements, (id, old_row, new_row) => {
    old_row is none or (new_row is none and before.collections.count_under(id) == 0)
  }) and after.seasons.all_changes(before.seasons, (id, _, _) => not before.settlements.has(id))
}

fn is_collected_once(before: State, after: State) -> Bool {
  after.collections.all_changes(before.collections, ((season_id, _), old_row, new_row) => {
    new_row is none or (old_row is none and after.settlements.has(season_id))
  })
}

// It stays true, since neither that fisher nor those shares can then be removed.
fn collectors_have_rice(before: State, after: State) -> Bool {
  State { fishers, settlements, collections, .. } = after
  collections.all_changes(before.collections, ((season_id, fisher_id), _, new_row) => {
    if new_row is none { return true }
    fishers.has(fisher_id)
      and settlements.read(season_id, stored => {
        office_row(stored) is some(settled) and settled.has_rice_for(fisher_id)
      }) == true
  })
}

// ## Advances, and the stock

fn advances_only_until_final(before: State, after: State) -> Bool {
  after.advances.all_changes(before.advances, ((season_id, _), _, _) => {
    not before.settlements.has(season_id) and not after.settlements.has(season_id)
  })
}

// One that was already there keeps its day, even if the clock has been put back since.
fn has_none_postdated(before: State, after: State, now: Moment) -> Bool {
  after.advances.all_changes(before.advances, (_, old_row, new_row) => {
    earlier = advances_in(old_row)
    advances_in(new_row)
      .all(advance => advance.day <= day_in_bangladesh(now) or earlier.has(advance))
  })
}

fn removes_only_empty_rows(before: State, after: State) -> Bool {
  after.advances.all_changes(before.advances, ((season_id, fisher_id), _, new_row) => {
    new_row is not none or before.advanced_kg(season_id, fisher_id) == 0
  })
}

fn advances_fit(before: State, after: State) -> Bool {
  State { fishers, seasons, advances, .. } = after
  advances.all_changes(before.advances, ((season_id, fisher_id), _, new_row) => {
    stored = new_row else return true
    saved = stored.read(private_rows.read_as(fisher_id)) else return false
    seasons.has(season_id) and (saved.given.is_empty() or fishers.has(fisher_id))
  })
    and seasons.all_changes(before.seasons, (id, _, _) => {
      seasons.has(id) or advances.count_under(id) == 0
    })
    and fishers.all_changes(before.fishers, (id, _, _) => {
      fishers.has(id)
        or seasons.all().keys().all(season_id => after.advanced_kg(season_id, id) == 0)
    })
}

// A season is added up once, however many of its rows have changed.
fn is_within_stock(before: State, after: State) -> Bool {
  State { seasons, collections, advances, .. } = after
  seasons.all().to_list().all(((id, season)) => {
    is_same = seasons.all_changes(before.seasons, (other, _, _) => other != id)
      and advances.all_changes(before.advances, ((other, _), _, _) => other != id)
      and collections.all_changes(before.collections, ((other, _), _, _) => other != id)
    is_same or after.handed_out_kg(id) <= season.stock_kg
  })
}

// ## Opening private rows
// main.stet's claim limits who may call these.

// Returns none if the row isn't the office's.
fn office_row<T>(stored: Private<T>) -> read T? {
  from stored

  stored.read(private_rows.read_as(office))
}

fn advances_in(row: Private<SavedAdvances>?) -> List<Advance> {
  stored = row else return []
  stored.read(private_rows.read_as(stored.owner))?.given else panic("that's its owner's reader")
}

// The season's advances and collected balances.
fn State.handed_out_kg(self, season_id: Str) -> Int {
  advanced = @advances.all().under(season_id).keys().sum(((_, id)) => @advanced_kg(season_id, id))
  collected = @settlements.read(season_id, stored => {
    settled = office_row(stored) else panic("an invariant checks its owner")
    settled.shares.sum(share => {
      if @collections.has((season_id, share.fisher_id)) { share.balance_kg } else { 0 }
    })
  })

  advanced + (collected else 0)
}
