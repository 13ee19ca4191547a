// A branching river, as named stretches that each flow into another.

// `flows_into` is none for a stretch where the water leaves the cooperative's river.
pub data Stretch { key id: Text, name: Text, flows_into: Text? }

// Each stretch is listed once, and after the one that it flows into. So water can't flow in a
// circle, or into a stretch that isn't there.
pub data River { stretches: List<Stretch> } where is_listed_from_mouth(stretches)

fn is_listed_from_mouth(stretches: [Stretch]) -> Bool {
  claim result == every i in 0..stretches.size { fits_after(stretches[..i], stretches[i]) }

  for i, stretch in stretches {
    if not fits_after(stretches[..i], stretch) { return false }
  }

  true
}

fn fits_after(earlier: [Stretch], stretch: Stretch) -> Bool {
  earlier.all(other => other.id != stretch.id)
    and (stretch.flows_into is none or earlier.any(other => stretch.flows_into == other.id))
}

// Puts the stretches in order, with each followed by all that's upstream of it. Returns none if
// they don't make a river.
pub fn River.from_stretches(stretches: [Stretch]) -> River? {
  // No stretch is lost, changed or made up.
  claim if result is some(river) {
    river.stretches.size == stretches.size
      and (every stretch in river.stretches { stretches.has(stretch) })
      and (every stretch in stretches { river.stretches.has(stretch) })
  }

  var ordered = List<Stretch>()
  var waiting = stretches.filter(stretch => stretch.flows_into is none).reversed()
  for done, _ in stretches {
    invariant ordered.size == done
    invariant every stretch in ordered { stretches.has(stretch) }
    invariant every stretch in waiting { stretches.has(stretch) }

    next = try waiting.pop()
    waiting.append(stretches.filter(stretch => stretch.flows_into == next.id).reversed())
    ordered.push(next)
  }

  if not is_listed_from_mouth(ordered) { return none }

  // There are as many as were given, and none comes twice, so they're all there.
  prove ordered.all_distinct(stretch => stretch.id)
  proof pigeonhole(ordered, stretch => stretch, stretches)
  River { stretches: ordered }
}

pub fn River.find(self, id: Str) -> Stretch? { @stretches.first_where(stretch => stretch.id == id) }

// A screen can hear of a new stretch from one query just before another, and then has no name.
pub fn River.name_of(self, id: Str) -> Text { @find(id)?.name else "…" }

// The stretches that flow straight into this one.
pub fn River.tributaries_of(self, id: Str) -> List<Stretch> {
  @stretches.filter(stretch => stretch.flows_into == id)
}

// The ids of this stretch and of every one whose water reaches it.
pub fn River.upstream_from(self, id: Str) -> Set<Text> {
  claim every stretch in @stretches {
    result.has(stretch.id)
      == (stretch.id == id or (stretch.flows_into is some(next) and result.has(next)))
  }

  claim every other in result {
    any stretch in @stretches { stretch.id == other }
  }

  var found = Set<Text>()
  for stretch in @stretches {
    if stretch.id == id or (stretch.flows_into is some(next) and found.has(next)) {
      found.add(stretch.id)
    }
  }

  found
}
