import test_tabs { css }
import ./reading { drawn_lines, is_filled, open_atlas, passes_through }

with test_tabs

test "the border starts in the river, with Aldermark to its north" {
  set_time_limit(3m)
  tab = open_atlas()
  tab.type("Year", "1700")
  expect drawn_lines(tab, ".map .border.floating") == drawn_lines(tab, "#river")

  aldermark = drawn_lines(tab, "#aldermark")
  expect is_filled(aldermark, (2000.0, 50.0)) and not is_filled(aldermark, (2000.0, 1150.0))
}

test "a cutoff leaves a lake, with the border running through it" {
  set_time_limit(3m)
  tab = open_atlas()
  lake = Atlas(1).lakes[0]
  tab.type("Year", "{lake.formed - 1}")
  expect tab.count(css(".map .pool")) == 0

  tab.type("Year", "{lake.formed}")
  expect tab.texts(css(".lake-name")).has(lake.name)
  middle = lake.bed[lake.bed.size / 2]
  expect not passes_through(drawn_lines(tab, "#river"), middle.x, middle.y)
  expect passes_through(drawn_lines(tab, ".map .border.fixed"), middle.x, middle.y)

  tab.type("Year", "{lake.formed + 25}")
  expect passes_through(drawn_lines(tab, ".map .border.fixed"), middle.x, middle.y)
}
