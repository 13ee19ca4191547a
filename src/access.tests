import calls { Edit, Seen }
import time { Date }
import server/access_test { Customer }
import server/request_search
import server/scenarios { TestClient, anonymous }
import server/two_worlds
import ../share/calendar { Period, in_march, march }
import ../share/closing { Closure }
import ./account { joined, signed_in }
import ./advances { Tally }
import ./fishers { FisherDetails, add_fisher, remove_fisher }
import ./main { play }
import ./people { id_of, invited }
import ./permits
import ./rice { SheetRow }
import ./seasons { Season, SeasonDetails }
import ./sheet_calls { making_final, reopening, sheet_of }
import ./stretches { StretchDetails, add_stretch, remove_stretch }
import ./closures { Notice }

// This fails if a user can see or change what's another's, or use what's only for officers. It
// finds each export by itself. What every member is meant to see is listed as shared.
test "each route keeps users apart" with scenarios {
  set_time_limit(5m)
  access_test.run(play_with_seasons, set_up_users, [
    :shared("/_calls/account/join"),
    :shared("/_calls/reset/*"),
    :shared("/_calls/stretches/whole_river"),
    :shared("/_calls/closures/list"),
  ])
}

// Each seed takes about 20 seconds. To search further, use request_search.Seed, which has 128.
type FewSeeds = u8 where it < 24

// This sends thousands of made-up calls, and fails if one panics or gets as far as breaking a rule.
test "no call is left without a proper refusal" (seed: FewSeeds) with scenarios {
  set_time_limit(5m)
  request_search.run(play_with_seasons, seed, set_up_callers, requests: 250)
}

// The search replays these calls on a server that has already had them, so they have to work a
// second time. If the season were left final, it would refuse them from the first advance on.
fn set_up_callers(name: Str) -> Customer {
  (user, admin) = (joined(name), signed_in("admin"))
  season_id = give_waters_and_rice(admin, name)
  admin.send(reopening(sheet_of(admin, season_id)))
  give_and_undo_an_advance(admin, name)
  correct_and_remove_a_season(admin)
  correct_and_remove_the_rest(admin, name)
  Customer { people: [admin, user] }
}

// A replay repeats the figures that were seen. So it needs a fisher with no account, whom it can
// add again with no advances, and another season, so that this doesn't move the user's share.
fn give_and_undo_an_advance(admin: TestClient, name: Str) {
  day = Date.of(2026, 2, if name == access_test.names[0] { 2 } else { 1 })
    else panic("that's a date")
  days = Period { first: day, last: day }
  id = admin.send(Server.seasons.add(SeasonDetails {
    name: "Open",
    days,
    stock_kg: 9,
    advance_rate: 9,
  }))

  (stretch_id, fisher_id) =
    (add_stretch(admin, "Pond of {name}", none), add_fisher(admin, "Neighbour of {name}"))
  admin.send(Server.permits.issue(fisher_id, Permit { stretch_ids: [stretch_id], days }))
  admin.send(Server.closures.declare(Closure {
    stretch_id,
    reach: :upstream,
    days,
    reason: "Floods",
  }))

  admin.send(Server.advances.give(tally(admin, id, fisher_id), "1", :chosen(day)))
  admin.send(Server.advances.undo(tally(admin, id, fisher_id), 1))
}

// The other seasons can't be added again, since they'd overlap themselves.
fn correct_and_remove_a_season(admin: TestClient) {
  was = SeasonDetails { name: "Mistake", days: in_march(1, 2), stock_kg: 1 }
  id = admin.send(Server.seasons.add(was))
  details = SeasonDetails { ..was, days: in_march(1, 1) }
  _ = admin.send(Server.seasons.update(id, Edit.of(was, details)))
  admin.send(Server.seasons.delete(Seen.of(Season { id, details, is_final: false })))
}

// A made-up call to change or remove a row seldom matches what's saved, so each needs an example.
fn correct_and_remove_the_rest(admin: TestClient, name: Str) {
  // A replay finds the closure by its place in the list, so it has to begin before any other.
  first = Date.of(2000, 1, 1) else panic("that's a date")
  (days, fewer_days) = (Period { first, last: march(2) }, Period { first, last: march(1) })
  stretch = StretchDetails { name: "Creek of {name}", flows_into: none }
  stretch_id = admin.send(Server.stretches.add(stretch))
  renamed = StretchDetails { ..stretch, name: "Canal of {name}" }
  _ = admin.send(Server.stretches.update(stretch_id, Edit.of(stretch, renamed)))

  closure = Closure { stretch_id, reach: :upstream, days, reason: "Floods" }
  admin.send(Server.closures.declare(closure))
  notice = admin.send(Server.closures.list()).first() else panic("one has been declared")
  lifted = Closure { ..closure, days: fewer_days }
  _ = admin.send(Server.closures.update(notice.id, Edit.of(closure, lifted)))
  admin.send(Server.closures.withdraw(Seen.of(Notice { ..notice, closure: lifted })))

  fisher = FisherDetails { name: "Guest of {name}", village: "", account_id: none }
  fisher_id = admin.send(Server.fishers.add(fisher))
  moved = FisherDetails { ..fisher, village: "Harina" }
  _ = admin.send(Server.fishers.update(fisher_id, Edit.of(fisher, moved)))

  permit = Permit { stretch_ids: [stretch_id], days }
  admin.send(Server.permits.issue(fisher_id, permit))
  issued = copy admin.send(Server.permits.of_fisher(fisher_id))[0]
  ended = Permit { ..permit, days: fewer_days }
  _ = admin.send(Server.permits.update(fisher_id, issued.id, Edit.of(permit, ended)))
  admin.send(Server.permits.withdraw(Seen.of(admin.send(Server.permits.of_fisher(fisher_id))[0])))

  remove_fisher(admin, fisher_id)
  remove_stretch(admin, stretch_id)
}

fn tally(admin: TestClient, season_id: Str, fisher_id: Str) -> Seen<Tally> {
  Seen.of(admin.send(Server.advances.history(season_id, fisher_id)).tally)
}

// The first test lets a `:shared` route send anything. This one plays a scene twice, changing only
// a secret, and fails if any route then sends an outsider something different. statements.tests
// does the same for fishers' permits and rice, the stock and the roll.
test "only officers can tell what a member's email address is" with scenarios {
  set_time_limit(5m)
  two_worlds.run(play, worlds => {
    (admin, (bo, _)) = (signed_in("admin"), invited("bo"))
    _ = worlds.secretly_either(
      owner: admin,
      outsiders: [bo, anonymous()],
      () => admin.post_call(Server.people.invite("Ann", "ann@example.com", :member)),
      () => admin.post_call(Server.people.invite("Ann", "amy@example.com", :member)),
    )
  })
}

// List what a lower role may use after `except`, so that a route that's added later is refused too.
const only_for_officers = """
  /_calls/* except /_calls/account/* /_calls/reset/* /_calls/session /_calls/sign_out
  /_calls/stretches/whole_river /_calls/closures/list /_calls/closures/today
  /_calls/permits/mine /_calls/statements/mine
  """

const only_for_admins = """
  /_calls/people/* except /_calls/people/list /_calls/people/invite /_calls/people/withdraw
  /_calls/people/set_disabled
  """

// This is called for each of two users, on one server. If the test can't make an export work, it
// prints a line to add here, and a release waits for that.
fn set_up_users(name: Str) -> Customer {
  (user, signed_out, admin) = (joined(name), joined("old-{name}"), signed_in("admin"))
  expect signed_out.post("/_calls/sign_out", "").status() == 204
  ((clerk, _), (leaver, leaver_id)) =
    (invited("clerk-{name}", :officer), invited("left-{name}", :officer))

  _ = give_waters_and_rice(admin, name)
  Customer {
    people: [user],
    staff: [copy admin, copy clerk],  // They may see every user's data.
    staff_only: [only_for_officers],
    refused: [
      (signed_out, "/_calls/account/my_name"),
      (clerk, only_for_admins),
      (clerk, "/_calls/sample/*"),
    ],
    leavers: [(leaver, admin.new_call(Server.people.set_disabled(leaver_id, true)))],
  }
}

// Takes the user through a season that's over, so that every step of one has been seen to work.
// Returns its id.
fn give_waters_and_rice(admin: TestClient, name: Str) -> Text {
  // An officer's made-up call may have deleted the other user's season by now.
  day = if name == access_test.names[0] { 2 } else { 1 }
  Season { id, details, .. } = admin.send(Server.seasons.list())
      .first_where(it => it.details.name == "Winter" and it.details.days.first.day == day)
    else panic("each user has a season")
  days = details.days
  stretch_id = add_stretch(admin, "Stretch of {name}", none)
  fisher_id = add_fisher(admin, "Fisher {name}", id_of(admin, name))
  admin.send(Server.permits.issue(fisher_id, Permit { stretch_ids: [stretch_id], days }))
  admin.send(Server.closures.declare(Closure {
    stretch_id,
    reach: :upstream,
    days,
    reason: "Floods",
  }))

  for _ in 0..2 {
    admin.send(Server.advances.give(tally(admin, id, fisher_id), "1", :today))
  }

  admin.send(Server.advances.undo(tally(admin, id, fisher_id), 1))
  finishing = making_final(sheet_of(admin, id))
  admin.send(finishing)
  admin.send(reopening(sheet_of(admin, id)))
  admin.send(finishing)
  admin.send(Server.rice.mark_collected(id, Seen.of(last_row(admin, id))))
  admin.send(Server.rice.unmark_collected(id, Seen.of(last_row(admin, id))))
  id
}

fn last_row(admin: TestClient, season_id: Str) -> SheetRow {
  sheet_of(admin, season_id).rows.last() else panic("a fisher has been added")
}

// Every fisher has a statement for every season. So both users' seasons are there from the start,
// or the second one's coming would look like a leak to the first.
fn play_with_seasons(scene: fn()) {
  play(() => {
    admin = signed_in("admin")
    for number in [1, 2] {
      day = Date.of(2026, 1, number) else panic("that's a date")
      days = Period { first: day, last: day }
      _ = admin.send(Server.seasons.add(SeasonDetails {
        name: "Winter",
        days,
        stock_kg: 5,
        advance_rate: 3,
      }))
    }

    scene()
  })
}
