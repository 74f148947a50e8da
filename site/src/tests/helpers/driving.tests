// Does to the page what a reader would.
import test_tabs { BrowserTab, css, open_blank_tab, open_tab, wait }
import ./plane { SheetPoint }

// Opens the page, and waits for the valley.
pub fn open_atlas(address: Str = "/") -> BrowserTab {
  tab = open_tab(address)
  wait(100ms)
  tab
}

pub fn open_at_size(address: Str, width: Int, height: Int, is_touch: Bool = false) -> BrowserTab {
  tab = open_blank_tab()
  if is_touch { tab.add_touch_screen() }
  tab.resize(width, height)
  tab.visit(address)
  wait(1s)
  tab
}

// The selector for something on the map.
pub fn mark(name: Str) -> Text { ".map [aria-label=\"{name}\"]" }

// Opens a story from the map. Enter does that even if the thing is out of view.
pub fn open_story(tab: BrowserTab, name: Str) {
  tab.press_in(css(mark(name)), "enter")
  expect tab.texts(css(".story h2")) == [name]
}

// Where a point of the sheet is drawn, in pixels from the plate's corner.
pub fn pixel_of(tab: BrowserTab, at: SheetPoint) -> (F64, F64) {
  (map, plate) = (tab.bounding_box(css(".map")), tab.bounding_box(css(".plate")))
  (map.x + at.0 / 4200.0 * map.width - plate.x, map.y + at.1 / 1200.0 * map.height - plate.y)
}

pub fn click_sheet(tab: BrowserTab, at: SheetPoint) {
  (x, y) = pixel_of(tab, at)
  tab.point_at(css(".plate"), x, y)
  tab.pointer_down()
  tab.pointer_up()
  wait(1s)
}
