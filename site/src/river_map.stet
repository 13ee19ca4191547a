// The diagram of the river. The water is SVG, and the names are HTML, so that the browser wraps
// them.
import icons { Icon }
import extra/zoomable { Zoomable }
import ../../share/river { River }
import ./map_layout { MapLayout, Place, lay_out }
import ./words { say }

// How a stretch is drawn. Each tone that means something has an icon too, so it isn't only a color.
pub type Tone = plain | open | closed | faint | chosen

const cell_width = 100.0
const cell_height = 84.0

// A small river is given this many columns, so that it isn't drawn huge.
const least_columns = 4.0

// With more than this many, the names are too small to read on a phone, so it can be zoomed.
const most_legible_columns = 5.0

const most_name_columns = 2.0

// A layout, measured in the SVG's units.
data Canvas { layout: MapLayout, columns: F64, width: F64, height: F64 }

fn Canvas.new(river: River) -> Canvas {
  layout = lay_out(river)
  columns = max(layout.columns, least_columns)
  Canvas {
    columns,
    width: columns * cell_width,
    height: (F64(layout.rows) + 0.4) * cell_height,
    layout,
  }
}

fn Canvas.x_of(self, column: F64) -> F64 {
  (column + 0.5 + (@columns - @layout.columns) / 2.0) * cell_width
}

fn Canvas.top_of(self, place: Place) -> F64 {
  (F64(@layout.rows - 1 - place.row) + 0.2) * cell_height
}

// How many columns wide its name may be. It stops halfway to its neighbors, and at the edge.
fn Canvas.room_for(self, place: Place) -> F64 {
  x = @x_of(place.column)
  var room = min(most_name_columns, 2.0 * min(x, @width - x) / cell_width)
  for other in @layout.places {
    if other.row == place.row and other.id != place.id {
      room = min(room, (other.column - place.column).abs())
    }
  }

  room
}

// A stretch that isn't in `tones` is drawn plain.
pub view RiverMap(river: River, tones: Map<Text, Tone>, is_pickable: Bool = false, on.pick: Text) {
  live canvas = Canvas(river)
  live is_wide = @canvas.columns > most_legible_columns

  <Frame is_wide={@is_wide}>
    <div
      class="map"
      class.wide={@is_wide}
      style.--columns={@canvas.columns}
      style.--rows={@canvas.layout.rows}
    >
      <Water canvas={@canvas} tones={tones} preserveAspectRatio="none"/>
      <ul style.min-height="{@canvas.height / @canvas.width * 100.0}cqw">
        for place in @canvas.layout.places {
          tone = tones.get(place.id) else :plain
          <li
            data-tone={tone.name}
            style.left="{@canvas.x_of(place.column) / @canvas.width * 100.0}%"
            style.--row={@canvas.layout.rows - place.row}
            style.--room={@canvas.room_for(place)}
          >
            if is_pickable {
              <button type="button" class="plain name" on.click={on.pick(place.id)}>
                <ToneIcon tone={tone}/>
                {place.name}
              </button>
            } else {
              <span class="name"><ToneIcon tone={tone}/>{place.name}</span>
            }
          </li>
        }
      </ul>
    </div>
  </Frame>
}

// The river with no names, to go beside words that say the same.
pub view RiverSketch(river: River, tones: Map<Text, Tone>) {
  <div class="sketch"><Water canvas={Canvas(river)} tones={tones}/></div>
}

view Water(canvas: Canvas, tones: Map<Text, Tone>, ...svg) {
  <svg viewBox="0 0 {canvas.width} {canvas.height}" aria-hidden="true" ...>
    // The narrowest come first, so that a wider stretch covers their ends.
    for place in canvas.layout.places.sorted_by(it => it.upstream_count) {
      (x, end_x, top) =
        (canvas.x_of(place.column), canvas.x_of(place.end_column), canvas.top_of(place))
      (bend, bottom) = (top + cell_height * 0.3, top + cell_height)
      <g data-tone={(tones.get(place.id) else :plain).name} stroke-width={stroke_width(place)}>
        // The second copy is dotted, and shows which way the water runs.
        for is_current in [false, true] key is_current {
          <path
            class.current={is_current}
            d="M {x} {top} V {bend} C {x} {bottom - 8.0} {end_x} {bend + 24.0} {end_x} {bottom}"
          />
        }
      </g>
    }
  </svg>
}

view Frame(is_wide: Bool, children: view()) {
  if is_wide {
    <Zoomable label={say(:map)} class="map-frame">children()</Zoomable>
  } else {
    <div role="group" aria-label={say(:map)} class="map-frame">children()</div>
  }
}

// The river widens as more water joins it.
fn stroke_width(place: Place) -> F64 { min(24.0, 3.0 + 4.5 * F64(place.upstream_count).sqrt()) }

view ToneIcon(tone: Tone) {
  match tone {
    :open => <span role="img" aria-label={say(:open)}><Icon name={icons.check}/></span>
    :closed => <span role="img" aria-label={say(:closed)}><Icon name={icons.ban}/></span>
    :chosen => <Icon name={icons.check}/>
    :plain | :faint => {}
  }
}

// Draws these stretches in one tone, and the rest in another.
pub fn highlight(river: River, ids: Set<Text>, tone: Tone, others: Tone) -> Map<Text, Tone> {
  Map.of(river.stretches, it => (it.id, if ids.has(it.id) { tone } else { others }))
}
