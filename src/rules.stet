// The rules that every change to the saved data has to follow.
part of state

pub State is saved_state.Stored {
  keeps_members = true
  keeps_jobs = true
  staff_role = Role.officer.rank()  // The lowest rank for an export that takes `Staff`.

  // This runs after every change, whichever mutation made it. If a rule is broken, nothing is
  // saved. Each `proved require` has the prover show that no mutation breaks that rule.
  fn rules(before: State, after: State, edit tx: saved_state.Tx) {
    State { names, seasons, settlements, collections, advances, record, .. } = after
    is_officer = tx.role >= Role.officer.rank()

    only_own_name = names.all_changes(before.names, (member_id, _, _) => member_id == tx.user_id)
    tx.guard_rule("only officers set someone else's name", only_own_name or is_officer)

    is_same_board = after.has_same_board(before)
    is_same_record = record.all_changes(before.record, (_, _, _) => false)
    kept_by_officer = tx.keeps_rule(
      "only officers change the board",
      is_officer or (is_same_board and is_same_record),
    )
    proved require kept_by_officer

    is_recorded = (is_same_board or record.size() > before.record.size())
      and record.all_old_rows(before.record, _ => false)
    kept_record =
      tx.keeps_rule("each change adds to the record, which is never edited", is_recorded)
    proved require kept_record

    is_signed = record.all_changes(before.record, (_, _, new_row) => {
      stored = new_row else return true
      stored.read(private_rows.read_as(office)) is some(entry)
        and entry.officer_id == tx.user_id
        and entry.at == tx.now
    })

    tx.guard_rule("an entry of the record says who made the change, and when", is_signed)

    waits_for_the_end = settlements.all_changes(before.settlements, (id, _, new_row) => {
      new_row is none
        or (seasons.get(id) is some(season) and season.days.is_over(day_in_bangladesh(tx.now)))
    })

    kept_waiting = tx.keeps_rule("shares aren't final until the season is over", waits_for_the_end)
    proved require kept_waiting

    stays_final = settlements.all_changes(before.settlements, (id, old_row, new_row) => {
      old_row is none or (new_row is none and before.collections.count_under(id) == 0)
    }) and seasons.all_changes(before.seasons, (id, _, _) => not before.settlements.has(id))

    kept_final = tx.keeps_rule(
      "final shares don't change, and stay final once a balance is collected",
      stays_final,
    )
    proved require kept_final

    // The shares that are made final are that moment's estimate. That's only proved, since testing
    // it would mean working them all out again. The `if` leaves out the tests that break a rule
    // on purpose.
    if not tx.skips_proof {
      proved require every id: Text {
        if before.settlements.row(id) is none and settlements.row(id) is some(stored) {
          stored.read(private_rows.read_as(office)) is some(settled)
            and access.estimate(before, id) == settled.shares
        }
      }
    }

    collected_once = collections.all_changes(
      before.collections,
      ((season_id, _), old_row, new_row) => {
        new_row is none or (old_row is none and settlements.has(season_id))
      },
    )
    kept_once =
      tx.keeps_rule("a balance is collected once, and only when it's final", collected_once)
    proved require kept_once

    only_until_final = advances.all_changes(before.advances, ((season_id, _), _, _) => {
      not before.settlements.has(season_id) and not settlements.has(season_id)
    })

    kept_until_final =
      tx.keeps_rule("advances don't change once the shares are final", only_until_final)
    proved require kept_until_final

    // One that was already there keeps its day, even if the clock has been put back since.
    none_postdated = advances.all_changes(before.advances, (_, old_row, new_row) => {
      earlier = advances_in(old_row)
      advances_in(new_row)
        .all(advance => advance.day <= day_in_bangladesh(tx.now) or earlier.has(advance))
    })

    kept_none_postdated =
      tx.keeps_rule("no advance is dated after the day that it's entered", none_postdated)
    proved require kept_none_postdated

    only_empty_rows_go = advances.all_changes(
      before.advances,
      ((season_id, fisher_id), _, new_row) => {
        new_row is not none or before.advanced_kg(season_id, fisher_id) == 0
      },
    )

    tx.guard_rule("advances aren't removed along with their season", only_empty_rows_go)

    // Days that are cut from a season can go in another, which would pay for them again. So a
    // change of dates never takes away days that a fisher's advances need. That's only proved too.
    if not tx.skips_proof {
      proved require every id: Text {
        if before.seasons.row(id) is some(was)
            and seasons.row(id) is some(season)
            and season.days != was.days {
          access.estimate(before, id) is some(earlier)
            and access.estimate(after, id) is some(shares)
            and entitlement.keep_needed_days(earlier, shares, season.advance_rate)
        }
      }
    }
  }

  // These are tested after every change too, and on all the rows when a new release starts.
  fn invariants(before: State, after: State, edit checks: saved_state.Checks) {
    State {
      stretches,
      closures,
      fishers,
      permits,
      seasons,
      settlements,
      collections,
      advances,
      ..,
    } = after

    is_same_river = stretches.all_changes(before.stretches, (_, _, _) => false)
    checks.guard_rule("the stretches make a river", is_same_river or after.as_river() is not none)

    closes_a_stretch = closures.all_new_values(
      before.closures,
      saved => saved.closure.stretch_id,
      id => stretches.has(id),
    )
    kept_closes_a_stretch = checks.keeps_rule("a closure's stretch exists", closes_a_stretch)
    proved require kept_closes_a_stretch

    none_left_behind = stretches.all_changes(before.stretches, (id, _, _) => {
      stretches.has(id)
        or closures.count_by(it => it.stretch, id) + permits.count_by(it => it.stretch, id) == 0
    })

    checks.guard_rule("a stretch that's in use isn't removed", none_left_behind)

    permits_fit = permits.all_changes(before.permits, ((fisher_id, _), _, new_row) => {
      stored = new_row else return true
      saved = stored.read(private_rows.read_as(fisher_id)) else return false
      fishers.has(fisher_id) and saved.permit.stretch_ids.all(id => stretches.has(id))
    })

    checks.guard_rule("a permit's fisher and stretches exist", permits_fit)

    holders_stay = fishers.all_changes(before.fishers, (id, _, _) => {
      fishers.has(id)
        or (permits.count_under(id) == 0 and settlements.all().values().all(stored => {
          stored.read(private_rows.read_as(office))?.has_days_of(id) == false
        }))
    })

    checks.guard_rule("a fisher who has a permit or a final share isn't removed", holders_stay)

    seasons_are_apart = seasons.all_changes(before.seasons, (id, _, new_season) => {
      season = new_season else return true
      after.season_overlapping(season.days, except_id: id) is none
    })

    checks.guard_rule("no day is in two seasons", seasons_are_apart)

    whole_stock = settlements.all_changes(before.settlements, (id, _, new_row) => {
      stored = new_row else return true
      stored.read(private_rows.read_as(office)) is some(settled)
        and seasons.get(id)?.stock_kg == settled.stock_kg
    })

    kept_whole_stock = checks.keeps_rule("final shares divide the season's own stock", whole_stock)
    proved require kept_whole_stock

    are_sound = settlements.all_changes(before.settlements, (id, _, new_row) => {
      stored = new_row else return true
      settled = stored.read(private_rows.read_as(office)) else return false
      seasons.get(id) is some(season)
        and settled.is_sound(season.days)
        and settled.shares.all(share => share.lost_days.is_empty() or fishers.has(share.fisher_id))
    })

    kept_sound = checks.keeps_rule(
      "final shares go to fishers on the roll, by their days in the season",
      are_sound,
    )
    proved require kept_sound

    // It stays true, since neither that fisher nor those shares can then be removed.
    has_rice = collections.all_changes(before.collections, ((season_id, fisher_id), _, new_row) => {
      if new_row is none { return true }
      fishers.has(fisher_id)
        and settlements.read(season_id, stored => {
          stored.read(private_rows.read_as(office)) is some(settled)
            and settled.has_rice_for(fisher_id)
        }) == true
    })

    kept_rice = checks.keeps_rule("only a fisher on the roll who has rice collects any", has_rice)
    proved require kept_rice

    advances_fit = advances.all_changes(before.advances, ((season_id, fisher_id), _, new_row) => {
      stored = new_row else return true
      saved = stored.read(private_rows.read_as(fisher_id)) else return false
      seasons.has(season_id) and (saved.given.is_empty() or fishers.has(fisher_id))
    })
      and seasons.all_changes(before.seasons, (id, _, _) => {
        seasons.has(id) or advances.count_under(id) == 0
      })
      and fishers.all_changes(before.fishers, (id, _, _) => {
        fishers.has(id)
          or seasons.all().keys().all(season_id => after.advanced_kg(season_id, id) == 0)
      })

    checks.guard_rule("an advance's season and fisher exist", advances_fit)

    // A season is added up once, however many of its rows have changed.
    within_stock = seasons.all().to_list().all(((id, season)) => {
      is_same = seasons.all_changes(before.seasons, (other, _, _) => other != id)
        and advances.all_changes(before.advances, ((other, _), _, _) => other != id)
        and collections.all_changes(before.collections, ((other, _), _, _) => other != id)
      is_same or after.handed_out_kg(id) <= season.stock_kg
    })

    checks.guard_rule("no more rice is handed out than the stock", within_stock)
  }
}

fn advances_in(row: Private<SavedAdvances>?) -> List<Advance> {
  stored = row else return []
  stored.read(private_rows.read_as(stored.owner))?.given else panic("that's its owner's reader")
}

// The season's advances and collected balances.
fn State.handed_out_kg(self, season_id: Str) -> Int {
  advanced = @advances.all().under(season_id).keys().sum(((_, id)) => @advanced_kg(season_id, id))
  collected = @settlements.read(season_id, stored => {
    settled = stored.read(private_rows.read_as(office)) else panic("an invariant checks its owner")
    settled.shares.sum(share => {
      if @collections.has((season_id, share.fisher_id)) { share.balance_kg } else { 0 }
    })
  })

  advanced + (collected else 0)
}

// The board is everything that officers look after, apart from accounts.
fn State.has_same_board(self, before: State) -> Bool {
  // A new table won't compile until it's listed here.
  State {
    stretches,
    closures,
    fishers,
    last_roll_number,
    permits,
    seasons,
    settlements,
    collections,
    advances,
    names: _,
    record: _,
  } = self

  stretches.all_changes(before.stretches, (_, _, _) => false)
    and closures.all_changes(before.closures, (_, _, _) => false)
    and fishers.all_changes(before.fishers, (_, _, _) => false)
    and last_roll_number == before.last_roll_number
    and permits.all_changes(before.permits, (_, _, _) => false)
    and seasons.all_changes(before.seasons, (_, _, _) => false)
    and settlements.all_changes(before.settlements, (_, _, _) => false)
    and collections.all_changes(before.collections, (_, _, _) => false)
    and advances.all_changes(before.advances, (_, _, _) => false)
}
