// Closures, and which stretches they close on a day.
import time { Date }
import ./calendar { Period }
import ./river { River }

// `upstream` takes in the stretch itself.
pub type Reach = one_stretch | upstream

pub type Reason = Text
  where not it.is_blank() and it.char_count() <= 120, "Give a reason of up to 120 characters."

pub data Closure { stretch_id: Text, reach: Reach, days: Period, reason: Reason }

// The ids of the stretches that a closure there would cover.
pub fn Reach.stretches_from(self, river: River, stretch_id: Text) -> Set<Text> {
  match self {
    :one_stretch => Set.of([stretch_id])
    :upstream => river.upstream_from(stretch_id)
  }
}

pub fn Closure.stretches(self, river: River) -> Set<Text> {
  @reach.stretches_from(river, @stretch_id)
}

pub spec fn is_closed(river: River, closures: [Closure], day: Date, stretch_id: Text) -> Bool {
  any closure in closures {
    closure.days.first <= day <= closure.days.last and match closure.reach {
      :one_stretch => stretch_id == closure.stretch_id
      :upstream => river.upstream_from(closure.stretch_id).has(stretch_id)
    }
  }
}

// The ids of the stretches that are closed on that day.
pub fn closed_on(river: River, closures: [Closure], day: Date) -> Set<Text> {
  claim every id: Text { result.has(id) == is_closed(river, closures, day, id) }

  var closed = Set<Text>()
  for closure in closures {
    if not closure.days.has(day) { continue }
    for id in closure.stretches(river) { closed.add(id) }
  }

  closed
}
