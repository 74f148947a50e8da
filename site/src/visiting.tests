// Choosing a lake brings some of its open water into view.
import test_tabs { BoundingBox, BrowserTab, css, open_blank_tab, wait }
import ./reading { between, distance_to, drawn_lines, mark }

with test_tabs

fn open_at_size(address: Str, width: Int, height: Int) -> BrowserTab {
  tab = open_blank_tab()
  tab.resize(width, height)
  tab.visit(address)
  wait(1s)
  tab
}

// Whether any of the lake's water is in the frame, and not under the river or the map's controls.
fn shows_water(tab: BrowserTab, name: Str) -> Bool {
  (map, frame) = (tab.bounding_box(css(".map")), tab.bounding_box(css(".zoomable-frame")))
  controls = tab.bounding_boxes(css(".overview, .scale-bar, .zoomable button"))
  river = drawn_lines(tab, "#river")[0]
  unit = map.width / 4200.0
  drawn_lines(tab, "{mark(name)} .pool").any(shore => {
    List
      .filled_by(shore.size / 2, i => between(shore[i], shore[shore.size - 1 - i], 0.5))
      .any(at => {
        dot = BoundingBox {
          x: map.x + at.0 * unit,
          y: map.y + at.1 * unit,
          width: 0.1,
          height: 0.1,
        }

        dot.overlaps(map)
          and dot.overlaps(frame)
          and not controls.any(control => dot.overlaps(control))
          and distance_to(river, at) > 11.0
      })
  })
}

test "the address of a lake at the sheet's edge shows its water, on a phone held sideways" {
  set_time_limit(3m)
  tab = open_at_size("/?valley=153&year=1985&story=Lago%20Muto", 844, 390)
  expect tab.texts(css(".period[aria-current] strong")) == ["A lake"]
  expect shows_water(tab, "Lago Muto")
}
