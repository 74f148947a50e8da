// Choosing a lake brings some of its open water into view.
import test_tabs { BoundingBox, BrowserTab, css, wait }
import ./tests/helpers/driving { mark, open_at_size }
import ./tests/helpers/plane { between, distance_to }
import ./tests/helpers/reading { drawn_lines }

with test_tabs

// Whether any of the lake's water is in the frame, and not under the river or the map's controls.
fn shows_water(tab: BrowserTab, name: Str) -> Bool {
  (map, frame) = (tab.bounding_box(css(".map")), tab.bounding_box(css(".zoomable-frame")))
  controls = tab.bounding_boxes(css(".overview, .scale-bar, .zoomable button"))
  river = drawn_lines(tab, "#river")[0]
  unit = map.width / 4200.0
  drawn_lines(tab, "{mark(name)} .pool").any(shore => {
    List
      .filled_by(shore.size / 2, i => between(shore[i], shore[shore.size - 1 - i], 0.5))
      .any(at => {
        dot = BoundingBox {
          x: map.x + at.0 * unit,
          y: map.y + at.1 * unit,
          width: 0.1,
          height: 0.1,
        }

        dot.overlaps(map)
          and dot.overlaps(frame)
          and not controls.any(control => dot.overlaps(control))
          and distance_to(river, at) > 11.0
      })
  })
}

test "the address of a lake at the sheet's edge shows its water, on a phone held sideways" {
  set_time_limit(3m)
  tab = open_at_size("/?valley=153&year=1985&story=Lago%20Muto", 844, 390)
  expect tab.texts(css(".period[aria-current] strong")) == ["A lake"]
  expect shows_water(tab, "Lago Muto")
}

fn zoom_right_in(tab: BrowserTab) {
  for _ in 0..5 {
    tab.press_in(css(".zoomable-frame"), "+")
    tab.press("+")
  }

  wait(1s)
  expect tab.bounding_box(css(".map")).width > 23.0 * tab.bounding_box(css(".plate")).width
}

test "each lake in the year's list, and each cutoff, shows its water at any zoom and size" {
  set_time_limit(10m)
  (address, width, height, is_zoomed_in) = each(
    ("/", 1280, 800, true),
    ("/?valley=153&year=1985", 844, 390, false),
    ("/?valley=28&year=1940", 320, 568, true),
  )

  tab = open_at_size(address, width, height)
  tab.set_reduced_motion(not is_zoomed_in)
  tab.set_frame_rate(4)
  if is_zoomed_in { zoom_right_in(tab) }
  lakes = tab.texts(css("section.lakes li"))
  expect lakes.size > 5
  for name in lakes {
    tab.click(css("section.lakes button", text: name))
    wait(2s)
    expect shows_water(tab, name)
    tab.click("Close the story")
  }

  tab.click("Cutoffs")
  for i in 1..=tab.count(css(".chronicle li")) by 3 {
    tab.click(css(".chronicle > :nth-child({i}) button"))
    wait(2s)
    name = tab.texts(css(".story h2"))[0]
    expect shows_water(tab, name)
    tab.click("Close the story")
  }
}
