// The controls for the year, and the chart under them.
import test_tabs { css, wait }
import ./helpers/driving { open_atlas }
import ./helpers/reading { drawn_lines }

with test_tabs

test "playing runs the years until it's paused, a year is chosen, or they run out" {
  set_time_limit(3m)
  tab = open_atlas()
  tab.set_frame_rate(4)
  tab.type("Year", "1800")
  tab.click("Play")
  wait(2s)
  tab.click("Pause")
  paused_at = tab.value("Year")
  expect "1818" <= paused_at <= "1824"
  wait(1s)
  expect tab.texts(css(".year")) == [paused_at]

  tab.click("Play")
  tab.type("Year", "1995")
  wait(1s)
  expect tab.value("Year") == "1995"

  tab.click("Play")
  wait(2s)
  expect tab.value("Year") == "2000"
  tab.click("Play")
  expect tab.value("Year") == "1700" and tab.is_visible("Pause")
}

test "stepping stops at each end" {
  set_time_limit(3m)
  tab = open_atlas()
  tab.type("Year", "1701")
  tab.click("A year earlier")
  expect tab.value("Year") == "1700" and tab.is_disabled("A year earlier")
  tab.type("Year", "1999")
  tab.click("A year later")
  expect tab.value("Year") == "2000" and tab.is_disabled("A year later")
}

test "the chart counts the places that the map marks, and a cutoff's dot is at its year" {
  set_time_limit(3m)
  tab = open_atlas()
  chart = drawn_lines(tab, ".chart path")[0]
  for year in [1790, 1880, 2000] {
    tab.type("Year", "{year}")
    marked = tab.count(css(".map .place.stranded"))
    expect marked > 0 and chart.has((F64(year), F64(marked)))
  }

  (dot, slider) = (tab.bounding_boxes(css(".ticks i"))[0], tab.bounding_box("Year"))
  tab.point_at("Year", dot.x + dot.width / 2.0 - slider.x, 20.0)
  tab.pointer_down()
  tab.pointer_up()
  expect tab.count(css(".map .pool")) > 0
  tab.click("A year earlier")
  expect tab.count(css(".map .pool")) == 0
}
