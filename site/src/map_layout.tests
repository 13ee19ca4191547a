import ../../share/river { drawn_river, forked_river }

test "branches fan out over the stretch that they flow into" {
  layout = lay_out(forked_river())
  expect layout.rows == 3 and layout.columns == 2.5
  expect layout.places.map(it => "{it.id} {it.row}: {it.column} to {it.end_column}") == [
    "mouth 0: 0.5 to 0.5",
    "west 1: 0 to 0.5",
    "east 1: 1 to 0.5",
    "spring 2: 0.5 to 1",
    "brook 2: 1.5 to 1",
  ]
}

test "every stretch is drawn, joins the next, and overlaps or crosses no other" (
  choices: List<u8>,
) {
  whole = drawn_river(choices)
  layout = lay_out(whole)
  expect layout.places.map(it => it.id).sorted() == whole.stretches.map(it => it.id).sorted()
  for i, place in layout.places {
    expect 0.0 <= place.column <= layout.columns - 1.0 and place.row < layout.rows
    if whole.find(place.id)?.flows_into is some(next_id) {
      next = layout.places.first_where(it => it.id == next_id) else panic("it's drawn")
      expect place.end_column == next.column and place.row == next.row + 1
    }

    for other in layout.places[i + 1..].filter(it => it.row == place.row) {
      expect other.column >= place.column + 1.0 and other.end_column >= place.end_column
    }
  }
}
