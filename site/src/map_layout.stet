// Where each stretch goes on the diagram. The river runs down the page, with its mouth at the foot.
import ../../share/river { River }

// Each stretch is drawn in a cell that's one column wide and one row high. It starts at the top of
// that, at `column`, and bends to `end_column`, where the next stretch starts.
pub data Place {
  key id: Text,
  name: Text,
  row: Int,
  column: F64,
  end_column: F64,
  upstream_count: Int,
}

pub data MapLayout { places: List<Place>, rows: Int, columns: F64 }

// Rows count from the mouth. A row keeps the order of the one below, so no two stretches cross.
pub fn lay_out(river: River) -> MapLayout {
  var places = List<Place>(), rows = 0
  var row = spread(fan_out(river, none))
  while not row.is_empty() {
    places.extend(row)
    row = spread(row.flat_map(place => fan_out(river, place)))
    rows += 1
  }

  // A mouth has nothing to join, so it runs straight down.
  left = places.map(place => place.column).min() else 0.0
  for edit place in places {
    place.column -= left
    place.end_column = if place.row == 0 { place.column } else { place.end_column - left }
  }

  MapLayout { places, rows, columns: (places.map(place => place.column).max() else 0.0) + 1.0 }
}

// Puts the stretches that flow into `below` side by side, centered over it.
fn fan_out(river: River, below: Place?) -> List<Place> {
  stretches = river.stretches.filter(stretch => stretch.flows_into == below?.id)
  end_column = below?.column else 0.0
  List.filled_by(stretches.size, i => Place {
    id: stretches[i].id,
    name: stretches[i].name,
    row: (below?.row else -1) + 1,
    column: end_column + F64(i) - F64(stretches.size - 1) / 2.0,
    end_column,
    upstream_count: river.upstream_from(stretches[i].id).size,
  })
}

// Pushes neighbors a column apart, and then shifts the row back by half of the longest push.
fn spread(take row: List<Place>) -> List<Place> {
  var longest_push = 0.0
  for i in 1..row.size {
    push = max(0.0, row[i - 1].column + 1.0 - row[i].column)
    row[i].column += push
    longest_push = max(longest_push, push)
  }

  for edit place in row { place.column -= longest_push / 2.0 }
  row
}
