// A stretch whose name is its id.
pub fn stretch(id: Str, flows_into: Text?) -> Stretch { Stretch { id, name: id, flows_into } }

// Two springs feed the east branch, which joins the west one at the mouth.
pub fn forked_river() -> River {
  River.from_stretches([
    stretch("spring", "east"),
    stretch("west", "mouth"),
    stretch("east", "mouth"),
    stretch("mouth", none),
    stretch("brook", "east"),
  ]) else panic("that's a river")
}

// Makes a river of any shape. The stretch "3" flows into one with a lower number, or into none.
pub fn drawn_river(choices: [u8]) -> River {
  var stretches = List<Stretch>()
  for i, choice in choices {
    next = Int(choice) % (i + 1)
    stretches.push(stretch("{i}", if next < i { "{next}" } else { none }))
  }

  River.from_stretches(stretches.reversed()) else panic("each flows into an earlier one")
}

// The plain way to tell what's upstream, which is to follow the water down.
pub fn water_reaches(river: River, from: Str, to: Str) -> Bool {
  from == to or (river.find(from)?.flows_into is some(next) and water_reaches(river, next, to))
}

test "each stretch is followed by what's upstream of it" {
  expect forked_river().stretches.map(it => it.id) == ["mouth", "west", "east", "spring", "brook"]
  expect River.from_stretches([])?.stretches.size == 0
}

test "a circle, a missing stretch or a repeated one isn't a river" {
  mouth = stretch("mouth", none)
  expect River.from_stretches([mouth, stretch("a", "a")]) is none
  expect River.from_stretches([mouth, stretch("a", "b"), stretch("b", "a")]) is none
  expect River.from_stretches([mouth, stretch("a", "gone")]) is none
  expect River.from_stretches([mouth, stretch("mouth", "mouth")]) is none
}

test "upstream takes in every branch above, and none beside or below" {
  expect forked_river().upstream_from("east")
    == Set.of(["east", "spring", "brook"].map(id => Text(id)))
  expect forked_river().upstream_from("west").size == 1
  expect forked_river().upstream_from("nowhere").is_empty()
}

test "a stretch is upstream of just those that its water reaches" (choices: List<u8>, at: u8) {
  river = drawn_river(choices)
  expect river.stretches.size == choices.size
  target = "{Int(at) % max(1, choices.size)}"
  upstream = river.upstream_from(target)
  for it in river.stretches {
    expect upstream.has(it.id) == water_reaches(river, it.id, target)
  }
}
