// Two officers at work on the same rice, from a screen that's behind or at the same moment.
import calls { ExportCall }
import tasks
import server/scenarios { Reply }
import ../share/calendar { in_march, march }
import ./account { signed_in }
import ./cooperative { Cooperative, ban, spring, twelfth_of_march }
import ./main { play }
import ./sheet_calls { making_final, reopening }

with scenarios

// ## A screen that's behind

fn Cooperative.expect_stale(self, press: ExportCall<()>) {
  before = @sheet()
  expect signed_in("admin").send(press) fails e and e.message.contains("changed")
  expect @sheet() == before
}

test "an advance from a screen that's behind is refused only if that fisher's advances changed" {
  play(() => {
    it = ban(1.5)
    (to_ann, to_bo) = (it.giving(:ann, "3"), it.giving(:bo, "7"))
    it.give(:ann, 3)
    it.close(:chitra, 30, 31)
    it.expect_stale(to_ann)
    signed_in("admin").send(to_bo)
    expect it.may_have() == [4, 0, 0]

    it.rina.send(it.undoing_advance(:ann, 0))
    it.expect_stale(to_ann)
  })
}

test "a second desk that has missed an advance for one day can't enter one for another" {
  play(() => {
    it = twelfth_of_march()
    unaware = it.giving(:ann, "3", :chosen(march(8)))
    it.enter(:ann, 3, march(5))
    expect signed_in("admin").send(unaware) fails e
      and e.message.starts_with("Ann's advances have changed")
    expect it.listed(:ann) == [(3, 5)]
  })
}

test "a late Undo leaves a newer advance alone" {
  play(() => {
    it = ban(1.5)
    it.give(:ann, 3)
    undoing = it.undoing_advance(:ann, 0)
    it.rina.send(undoing)
    it.give(:ann, 3)
    it.expect_stale(undoing)

    // The advance that this one means is still there, but another has been given since.
    unaware = it.undoing_advance(:ann, 0)
    it.give(:ann, 1)
    it.expect_stale(unaware)
  })
}

test "Make final, Reopen and Hand over are refused from a screen that has missed an advance" {
  play(() => {
    var it = ban(1.5)
    it.give(:ann, 3)
    it.wait_until_april()
    finishing = making_final(it.sheet())
    it.give(:bo, 1)
    it.expect_stale(finishing)

    // Ann's advances come to the same afterwards.
    it.make_final()
    (taking_back, collecting) = (reopening(it.sheet()), it.collecting(:ann))
    it.rina.send(taking_back)
    unaware = making_final(it.sheet())
    it.rina.send(it.undoing_advance(:ann, 0))
    it.give(:ann, 3)
    it.expect_stale(unaware)
    it.make_final()
    it.expect_stale(taking_back)
    it.expect_stale(collecting)
  })
}

// ## At the same moment

// Rina makes one call as the admin makes the other, and just one of them gets through. `check` is
// given whether that was Rina's, and the reply to the other.
fn Cooperative.race<T: Owned>(
  self,
  one: ExportCall<()>,
  other: ExportCall<T>,
  check: fn(Bool, Reply),
) {
  admin = signed_in("admin")
  simulate(only: [], () => {
    replies = tasks.map_index(2, i => {
      if i == 0 { @rina.post_call(one) } else { admin.post_call(other) }
    })

    statuses = replies.map(reply => reply.status())
    expect statuses.count(status => status == 200) == 1 and statuses.all(status => status < 500)
    rina_won = statuses[0] == 200
    check(rina_won, replies[if rina_won { 1 } else { 0 }])
  })
}

test "of two officers who advance to one fisher at once, just one does" {
  play(() => {
    it = ban(1.5)
    it.race(it.giving(:ann, "3"), it.giving(:ann, "4"), (rina_won, _) => {
      expect it.advanced() == [if rina_won { 3 } else { 4 }, 0, 0]
    })
  })
}

test "if one officer gives an advance as another makes the shares final, just one of them succeeds" {
  play(() => {
    var it = ban(1.5)
    it.wait_until_april()
    it.race(it.giving(:ann, "3"), making_final(it.sheet()), (rina_won, _) => {
      expect it.sheet().figures.season.is_final != rina_won
      expect it.balances() == [if rina_won { 30 } else { 33 }, 67, 0]
    })
  })
}

test "if one officer gives an advance as another cuts off its days, just one of them succeeds" {
  play(() => {
    it = ban(1.5)
    it.race(it.giving(:ann, "7"), it.changing(1.5, days: in_march(11, 31)), (rina_won, _) => {
      ann = it.row(:ann)
      expect (ann.advanced_kg, ann.days_lost) == if rina_won { (7, 10) } else { (0, 0) }
    })
  })
}

test "of two officers who hand over the same balance at once, the second is told" {
  play(() => {
    it = spring()
    it.settle()
    handing_over = it.collecting(:karim)
    it.race(handing_over, handing_over, (_, refusal) => {
      expect refusal.contains("Karim has already collected this rice")
    })
  })
}

test "if one officer reopens the shares as another hands over a balance, just one of them succeeds" {
  play(() => {
    it = spring()
    it.settle()
    it.race(it.collecting(:karim), reopening(it.sheet()), (rina_won, refusal) => {
      expect refusal.status() == 400
      expect it.sheet().figures.season.is_final == rina_won
      expect (it.row(:karim).collected_on is not none) == rina_won
    })
  })
}
