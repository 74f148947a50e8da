// Which part of the map is in view, and what choosing something brings into it.
import test_tabs { BoundingBox, BrowserTab, css, wait }
import ./helpers/driving { mark, open_at_size, open_atlas }
import ./helpers/plane { between, distance_to }
import ./helpers/reading { drawn_lines, is_in_view }

with test_tabs

fn drag(tab: BrowserTab, target: Str, dx: F64, dy: F64) {
  (start, plate) = (tab.bounding_box(target), tab.bounding_box(css(".plate")))
  (x, y) = (start.x + start.width / 2.0 - plate.x, start.y + start.height / 2.0 - plate.y)
  tab.point_at(css(".plate"), x, y)
  tab.pointer_down()
  tab.point_at(css(".plate"), x + dx, y + dy)
  tab.pointer_up()
}

test "a drag that starts on a farm pans the map, and one in midflight ends the flight" {
  set_time_limit(3m)
  tab = open_atlas()
  tab.set_frame_rate(10)
  tab.click("Find a story")
  wait(2s)
  farm = css("{mark(tab.texts(css(".story h2"))[0])} .houses")
  tab.click("Close the story")
  before = tab.bounding_box(farm)
  drag(tab, farm, 0.0, 40.0)
  expect tab.bounding_box(farm).y.is_near(before.y + 40.0, 1.0) and tab.count(css(".story")) == 0

  tab.click("Find a story")
  wait(300ms)
  drag(tab, css(".plate"), 30.0, 30.0)
  left_at = tab.bounding_box(farm)
  wait(2s)
  expect tab.bounding_box(farm) == left_at
}

test "the overview's window is the part of the valley that's in view, up to its very end" {
  set_time_limit(3m)
  tab = open_atlas()
  for distance in ["0.3", "1", "0"] {
    tab.type("Distance along the valley", distance)
    (map, plate) =
      (tab.bounding_box(css(".zoomable-picture")), tab.bounding_box(css(".zoomable-frame")))
    x = tab.attribute(css(".window"), "x")?.to_float() else panic("the window has a place")
    width = tab.attribute(css(".window"), "width")?.to_float() else panic("and a width")
    expect x.is_near((plate.x - map.x) / map.width * 4200.0, 2.0)
    expect width.is_near(plate.width / map.width * 4200.0, 2.0)
    expect tab.bounding_box(css(".scale-bar")).width.is_near(map.width * 500.0 / 21_000.0, 1.0)
    if distance == "0.3" { expect (x + width / 2.0).is_near(1260.0, 2.0) }
  }
}

test "the scale stays on one line and keeps its true length, however small the map is drawn" {
  set_time_limit(3m)
  tab = open_atlas()
  one_line = tab.bounding_box(css(".scale-bar")).height
  tab.click("Show all")
  for width in [1400, 2400, 900, 600, 320] {
    tab.resize(width, 800)
    wait(1s)
    (scale, map) = (tab.bounding_box(css(".scale-bar")), tab.bounding_box(css(".map")))
    expect scale.height == one_line
    expect scale.width.is_near(map.width * 500.0 / 21_000.0, 1.0)

    (label, plate) = (tab.bounding_box(css(".scale-bar span")), tab.bounding_box(css(".plate")))
    expect label.x + label.width < plate.x + plate.width
  }
}

test "each story that's found is new, stranded and in view" {
  set_time_limit(5m)
  tab = open_atlas()
  tab.set_frame_rate(4)
  var found = Set<Text>()
  for button in ["Find a story", "Find another story", "Find another story"] {
    tab.click(button)
    wait(2s)
    name = tab.texts(css(".story h2"))[0]
    expect is_in_view(tab, name) and tab.count(css("{mark(name)}.stranded")) == 1
    found.add(name)
  }

  expect found.size == 3
}

test "the opening page's first two stories are Ca’ Alta in 1910, and Casa Lenta in 1932" {
  set_time_limit(3m)
  tab = open_atlas()
  tab.click("Find a story")
  expect tab.texts(css(".story h2")) == ["Ca’ Alta"] and tab.value("Year") == "1910"
  tab.click("Find another story")
  expect tab.texts(css(".story h2")) == ["Casa Lenta"] and tab.value("Year") == "1932"
}

// Whether any of the lake's water is in the frame, and not under the river or the map's controls.
fn shows_water(tab: BrowserTab, name: Str) -> Bool {
  (map, frame) = (tab.bounding_box(css(".map")), tab.bounding_box(css(".zoomable-frame")))
  controls = tab.bounding_boxes(css(".overview, .scale-bar, .zoomable button"))
  river = drawn_lines(tab, "#river")[0]
  unit = map.width / 4200.0
  drawn_lines(tab, "{mark(name)} .pool").any(shore => {
    List
      .filled_by(shore.size / 2, i => between(shore[i], shore[shore.size - 1 - i], 0.5))
      .any(at => {
        dot = BoundingBox {
          x: map.x + at.0 * unit,
          y: map.y + at.1 * unit,
          width: 0.1,
          height: 0.1,
        }

        dot.overlaps(map)
          and dot.overlaps(frame)
          and not controls.any(control => dot.overlaps(control))
          and distance_to(river, at) > 11.0
      })
  })
}

test "the address of a lake at the sheet's edge shows its water, on a phone held sideways" {
  set_time_limit(3m)
  tab = open_at_size("/?valley=153&year=1985&story=Lago%20Muto", 844, 390)
  expect tab.texts(css(".period[aria-current] strong")) == ["A lake"]
  expect shows_water(tab, "Lago Muto")
}

fn zoom_right_in(tab: BrowserTab) {
  for _ in 0..5 {
    tab.press_in(css(".zoomable-frame"), "+")
    tab.press("+")
  }

  wait(1s)
  expect tab.bounding_box(css(".map")).width > 23.0 * tab.bounding_box(css(".plate")).width
}

test "each lake in the year's list, and each cutoff, shows its water at any zoom and size" {
  set_time_limit(10m)
  (address, width, height, is_zoomed_in) = each(
    ("/", 1280, 800, true),
    ("/?valley=153&year=1985", 844, 390, false),
    ("/?valley=28&year=1940", 320, 568, true),
  )

  tab = open_at_size(address, width, height)
  tab.set_reduced_motion(not is_zoomed_in)
  tab.set_frame_rate(4)
  if is_zoomed_in { zoom_right_in(tab) }
  lakes = tab.texts(css("section.lakes li"))
  expect lakes.size > 5
  for name in lakes {
    tab.click(css("section.lakes button", text: name))
    wait(2s)
    expect shows_water(tab, name)
    tab.click("Close the story")
  }

  tab.click("Cutoffs")
  for i in 1..=tab.count(css(".chronicle li")) by 3 {
    tab.click(css(".chronicle > :nth-child({i}) button"))
    wait(2s)
    name = tab.texts(css(".story h2"))[0]
    expect shows_water(tab, name)
    tab.click("Close the story")
  }
}
