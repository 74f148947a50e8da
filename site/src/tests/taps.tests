// What a tap opens. Taps on open ground and on the river are in spots.tests.
import test_tabs { BoundingBox, BrowserTab, css, wait }
import ./helpers/driving { click_sheet, mark, open_at_size, open_atlas, pixel_of }
import ./helpers/plane { SheetPoint }
import ./helpers/reading { angle_of, boxes_of, drawn_at, names_of, offset_of }

with test_tabs

// Taps with no story open, and returns the name of the one that opens.
fn opened_by(tab: BrowserTab, at: SheetPoint) -> Text {
  if tab.count(css(".story")) > 0 { tab.click("Close the story") }
  click_sheet(tab, at)
  tab.texts(css(".story h2"))[0]
}

test "a bridge beside a flooded place's sign can be tapped, and so can the place" {
  set_time_limit(5m)
  (valley, year, bridge, place) = each(
    (405, 1875, "Treaty Bridge", "Wendham"),
    (1, 1940, "Drovers’ Bridge", "Ca’ Oca"),
    (10, 1965, "Ponte Stretto", "Ash Croft"),
  )

  tab = open_atlas("/?valley={valley}&year={year}&story={bridge}")
  expect opened_by(tab, drawn_at(tab, bridge)) == bridge

  (sign, ripples) = (drawn_at(tab, place), offset_of(tab, "{mark(place)} .ripples"))
  expect opened_by(tab, sign) == place
  expect opened_by(tab, (sign.0 + ripples.0, sign.1 + ripples.1)) == place
}

// The points that are so far along a bridge's deck from its middle, and so far across it.
fn on_deck(tab: BrowserTab, bridge: Str, steps: [(F64, F64)]) -> List<SheetPoint> {
  (x, y) = drawn_at(tab, bridge)
  angle = angle_of(tab, bridge)
  (cos, sin) = (angle.cos(), angle.sin())
  steps.map(((along, across)) => (x + along * cos - across * sin, y + along * sin + across * cos))
}

fn is_by(box: BoundingBox, at: SheetPoint) -> Bool {
  box.overlaps(BoundingBox { x: at.0 - 1.0, y: at.1 - 1.0, width: 2.0, height: 2.0 })
}

// The name of what a tap at this point would go to.
fn pointed_at(tab: BrowserTab, at: SheetPoint) -> Text? {
  (x, y) = pixel_of(tab, at)
  tab.point_at(css(".plate"), x, y)
  if tab.count(css(".map > [role=button]:hover")) == 0 { return none }
  tab.attribute(css(".map > [role=button]:hover"), "aria-label")
}

// Opens a bridge's story from the year's lists, which brings it to the middle of the view.
fn go_to(tab: BrowserTab, bridge: Str) {
  tab.click(css(".names button", text: bridge))
  tab.click("Close the story")
}

test "every deck answers for its bridge, from corner to corner, except under a sign or ripples" {
  set_time_limit(10m)
  tab = open_atlas(each("/?valley=405&year=1875", "/?valley=10&year=1965"))
  tab.set_reduced_motion(true)
  signs = boxes_of(tab, ".houses, .stranded > .halo, .ripples")
  steps = [-15.0, -7.0, 0.0, 7.0, 15.0].flat_map(along => [(along, -3.0), (along, 3.0)])
  var tried = 0
  for bridge in names_of(tab, ".bridge") {
    go_to(tab, bridge)
    for at in on_deck(tab, bridge, steps) {
      if signs.any(sign => is_by(sign, at)) { continue }
      expect pointed_at(tab, at) == bridge
      tried += 1
    }
  }

  expect tried > 80
}

test "off a deck, a place answers for all of its name and the ground round its sign" {
  set_time_limit(3m)
  tab = open_atlas("/?valley=405&year=1875&story=Treaty Bridge")
  tab.click("Close the story")
  (x, y) = drawn_at(tab, "Wendham")
  round_deck = on_deck(tab, "Treaty Bridge", [(0.0, 6.0), (24.0, 0.0)])
  for at in round_deck + [(x, y - 35.0), (x - 30.0, y + 29.0)] {
    expect pointed_at(tab, at) == "Wendham"
  }
}

test "what takes taps is drawn in order: the lakes, the river, the bridges and then the places" {
  set_time_limit(3m)
  tab = open_atlas()
  layers = [".lake", ":has(> .river)", ".bridge", ".place"]
  for i, upper in layers {
    for lower in layers[..i] {
      expect tab.count(css(".map > {lower} ~ {upper}")) == tab.count(css(".map > {upper}")) > 0
      expect tab.count(css(".map > {upper} ~ {lower}")) == 0
    }
  }
}

test "on a phone, a tap opens a story beneath the map" {
  set_time_limit(3m)
  tab = open_at_size("/", 360, 740, is_touch: true)
  tab.set_reduced_motion(true)
  tab.tap("Find a story")
  name = tab.texts(css(".story h2"))[0]
  tab.tap("Close the story")
  tab.tap(css(mark(name)))
  wait(1s)
  expect tab.texts(css(".story h2")) == [name]

  (plate, title) = (tab.bounding_box(css(".plate")), tab.bounding_box(css(".story h2")))
  expect plate.height > 300.0 and plate.y + plate.height < title.y < 700.0
  expect not tab.overflows_horizontally(css("html"))
}
