// The words on the map can be read.
import test_tabs { BoundingBox, BrowserTab, css }
import ./reading { mark, open_atlas }

with test_tabs

fn expect_name_clear_of_ring(tab: BrowserTab, name: Str) {
  tab.press_in(css(mark(name)), "enter")
  ring = tab.bounding_box(css("{mark(name)}[aria-pressed=true] .target"))
  expect not tab.bounding_box(css("{mark(name)} text")).overlaps(ring)
}

test "the ring round a chosen farm doesn't run through its name" {
  set_time_limit(3m)
  expect_name_clear_of_ring(open_atlas(), "Ca’ Alta")
}
