import ./calendar { in_march, march }
import ./river { forked_river }

pub fn closure(stretch_id: Str, reach: Reach, first: Int, last: Int) -> Closure {
  Closure { stretch_id, reach, days: in_march(first, last), reason: "Hilsa spawning" }
}

fn closed_ids(closures: [Closure], day: Int) -> List<Text> {
  closed = closed_on(forked_river(), closures, march(day))
  forked_river().stretches.map(it => it.id).filter(id => closed.has(id))
}

test "a closure of one stretch leaves those above it open" {
  expect closed_ids([closure("east", :one_stretch, 5, 7)], each(5, 7)) == ["east"]
  expect closed_ids([closure("east", :one_stretch, 5, 7)], each(4, 8)).is_empty()
}

test "an upstream closure takes in the stretch and all above it, but none below" {
  expect closed_ids([closure("east", :upstream, 5, 7)], 6) == ["east", "spring", "brook"]
  expect closed_ids([closure("mouth", :upstream, 5, 7)], 6).size == 5
}

test "closures add together on the days that they share" {
  closures = [closure("west", :one_stretch, 1, 5), closure("brook", :upstream, 5, 9)]
  expect closed_ids(closures, 5) == ["west", "brook"] and closed_ids(closures, 6) == ["brook"]
}
