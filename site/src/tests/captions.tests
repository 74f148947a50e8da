// Where a place's name and a dry bridge's note are written.
import test_tabs { BoundingBox, BrowserTab, css }
import ../rules/geometry { Point }
import ./helpers/driving { mark, open_atlas, open_story }
import ./helpers/reading { pixels_per_unit }

with test_tabs

fn middle(box: BoundingBox) -> Point { Point(box.x + box.width / 2.0, box.y + box.height / 2.0) }

// Chooses something, and measures from the outside of its ring to its words, in units of the sheet.
// Words that are set at a slant are thinner than their box, so give their `thickness`.
fn room_beyond_ring(tab: BrowserTab, name: Str, thickness: F64? = none) -> F64 {
  open_story(tab, name)
  ring = tab.bounding_box(css("{mark(name)}[aria-pressed=true] .target"))
  words = tab.bounding_box(css("{mark(name)} text"))
  unit = pixels_per_unit(tab)
  dots = 2.5
  (middle(words) - middle(ring)).length() / unit
    - (ring.width / unit + dots + (thickness else (words.height / unit))) / 2.0
}

test "whatever is ringed has its words just outside the ring" {
  set_time_limit(10m)
  tab = open_atlas()
  (places, bridges) = (tab.texts(css(".map .place text")), tab.texts(css(".dry-bridges li")))
  expect not places.is_empty() and not bridges.is_empty()
  expect places.size + bridges.size == tab.count(css(".map .target ~ text"))
  for name in bridges {
    expect 0.0 < room_beyond_ring(tab, name, thickness: 14.0) < 8.0
  }

  for name in places { expect 0.0 < room_beyond_ring(tab, name) < 8.0 }
}

// In valley 25, two of them are close together, to the west of Corte Fonda.
test "dry bridges' notes are well apart along the road, or else on opposite sides of it" {
  set_time_limit(5m)
  tab = open_atlas(each("/?valley=25&year=1959", "/?valley=1&year=2000"))
  unit = pixels_per_unit(tab)
  notes = tab.texts(css(".dry-bridges li")).map(name => {
    note = middle(tab.bounding_box(css("{mark(name)} .note"))) * (1.0 / unit)
    deck = middle(tab.bounding_box(css("{mark(name)} .deck"))) * (1.0 / unit)
    (note, note.x < deck.x)
  })

  expect notes.any(note => note.1)
  for i, (at, is_west) in notes {
    for (other, is_other_west) in notes[..i] {
      expect at.distance(other) > 68.0 or is_west != is_other_west
    }
  }
}

test "a flooded place's name stays by its sign, and off its ripples" {
  set_time_limit(5m)
  tab = open_atlas("/?year={each(1785, 1940)}")
  unit = pixels_per_unit(tab)
  var above = 0
  for name in tab.texts(css(".map .ripples ~ text")) {
    [words, sign, ripples] = ["text", ".halo", ".ripples"].map(
      part => tab.bounding_box(css("{mark(name)} {part}"))
    ) else panic("there are three")
    step = (middle(words) - middle(sign)) * (1.0 / unit)
    expect step.x.abs() < 1.0 and step.y.abs() < 30.0
    expect (middle(words).y - middle(ripples).y).abs() > ripples.height / 2.0 + 5.0 * unit
    if step.y < 0.0 { above += 1 }
  }

  expect 0 < above < tab.count(css(".map .ripples"))
}
