import test_tabs { open_tab }
import ./reading { drawn_lines, is_filled }

with test_tabs

test "the border starts in the river, with Aldermark to its north" {
  tab = open_tab("/")
  tab.type("Year", "1700")
  expect drawn_lines(tab, ".map .border.floating") == drawn_lines(tab, "#river")

  aldermark = drawn_lines(tab, "#aldermark")
  expect is_filled(aldermark, (2000.0, 50.0)) and not is_filled(aldermark, (2000.0, 1150.0))
}
