// How the diagram's names fit on a screen.
import test_tabs { BoundingBox, BrowserTab, css }
import server/scenarios
import ../share/closing { closure }
import ../share/river { drawn_river }
import ../share/waters { permit }
import ./closures
import ./fishers { enrolled }
import ./main { play }
import ./permits
import ./stretches { add_stretch, officer }

with scenarios

fn is_inside(inner: BoundingBox, outer: BoundingBox) -> Bool {
  outer.x <= inner.x <= outer.x + outer.width - inner.width
    and outer.y <= inner.y <= outer.y + outer.height - inner.height
}

// Water runs from the top of its box to the bottom. So it shows if a fifth of that is clear of
// names.
fn is_showing(water: BoundingBox, names: [BoundingBox]) -> Bool {
  bands = List.filled_by(17, i => BoundingBox {
    x: water.x - 1.0,
    y: water.y + water.height * F64(i) / 20.0,
    width: water.width + 2.0,
    height: water.height / 5.0,
  })

  bands.any(band => names.all(name => not name.overlaps(band)))
}

fn expect_legible(tab: BrowserTab, stretch_count: Int) {
  for width in [320, 360, 390, 900] {
    tab.resize(width, 800)
    (names, waters) =
      (tab.bounding_boxes(css(".map .name")), tab.bounding_boxes(css(".map g[data-tone]")))
    frame = tab.bounding_box(css(".map-frame"))
    expect names.size == stretch_count and waters.size == stretch_count
    for i, name in names {
      expect names[..i].all(other => not other.overlaps(name))
      expect is_inside(name, frame) and name.x + name.width <= F64(width)
    }

    if tab.is_visible("Zoom in") {
      buttons = tab.bounding_boxes(css(".map-frame button:not(.name)"))
      expect names.all(name => buttons.all(button => not button.overlaps(name)))
    }

    expect not tab.overflows_horizontally(css(".map .name"))
    expect waters.all(water => is_showing(water, names))
  }
}

test "on a phone, long names hide neither each other nor the water" with test_tabs {
  set_time_limit(5m)
  play(() => {
    rina = officer()
    (ann, ann_id) = enrolled(rina, "ann")
    meghna = add_stretch(rina, "Meghna from Shatnal to Char Alexander", none)
    padma = add_stretch(rina, "Padma from Mawa ghat to the confluence", meghna)
    arial_khan = add_stretch(rina, "Arial Khan from Madaripur to Shibchar", padma)
    rina.send(Server.permits.issue(ann_id, permit([meghna, padma, arial_khan], 1, 31)))
    rina.send(Server.closures.declare(closure(padma, :one_stretch, 1, 10)))
    tab = ann.open_tab("/")
    expect_legible(tab, 3)

    for name in [
      "Kirtinasha from Naria to Angaria landing",
      "Dhaleshwari from Savar to the Munshiganj",
      "Kumar from Faridpur town to Bhanga bazar",
    ] {
      expect name.char_count() == 40
      _ = add_stretch(rina, name, padma)
    }

    tab.reload()
    expect_legible(tab, 6)
  })
}

table Lettering | sample: Str {
  words         | "Padma from Mawa ghat to the confluence "
  unbroken      | "W"
  wide_words    | "MMMM "
  bangla        | "মেঘনা নদীর মোহনা "
}

type Length = Int where 2 <= it <= 40

data Drawn { joins: u8, lettering: Lettering, length: Length }

type Drawing = List<Drawn> where 1 <= it.size <= 10

// On the first screen, each name has an icon. On the other, it's a button.
fn expect_legible_drawing(drawing: Drawing) {
  play(() => {
    rina = officer()
    var ids = Map<Text, Text>()
    for i, stretch in drawn_river(drawing.map(it => it.joins)).stretches {
      var name = "{i}"
      for letter in drawing[i].lettering.sample.repeat(40).chars {
        if name.char_count() < drawing[i].length { name.push_char(letter) }
      }

      ids[stretch.id] = add_stretch(rina, name, ids.get(stretch.flows_into else ""))
    }

    for screen in ["/", "/stretches"] { expect_legible(rina.open_tab(screen), drawing.size) }
  })
}

test "whatever the river and its names, each name shows whole, and some of its water" (
  drawing: Drawing,
) with test_tabs {
  set_time_limit(5m)
  expect_legible_drawing(drawing)
}

test "the tallest names fit on a river of each width" with test_tabs {
  set_time_limit(5m)
  for count in [2, 6, 10] {
    expect_legible_drawing(List.filled(count, Drawn { joins: 0, lettering: :unbroken, length: 40 }))
  }
}
