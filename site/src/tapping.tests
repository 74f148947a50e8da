// A tap on a bridge's deck opens that bridge.
import test_tabs { BrowserTab, css }
import ./reading { Spot, click_sheet, drawn_at, mark, offset_of, open_atlas }

with test_tabs

// Taps with no story open, and returns the name of the one that opens.
fn opened_by(tab: BrowserTab, at: Spot) -> Text {
  if tab.count(css(".story")) > 0 { tab.click("Close the story") }
  click_sheet(tab, at)
  tab.texts(css(".story h2"))[0]
}

test "a bridge beside a flooded place's sign can be tapped, and so can the place" {
  set_time_limit(5m)
  (valley, year, bridge, place) = each(
    (405, 1875, "Treaty Bridge", "Wendham"),
    (1, 1940, "Drovers’ Bridge", "Ca’ Oca"),
    (10, 1965, "Ponte Stretto", "Ash Croft"),
  )

  tab = open_atlas("/?valley={valley}&year={year}&story={bridge}")
  expect opened_by(tab, drawn_at(tab, bridge)) == bridge

  (sign, ripples) = (drawn_at(tab, place), offset_of(tab, "{mark(place)} .ripples"))
  expect opened_by(tab, sign) == place
  expect opened_by(tab, (sign.0 + ripples.0, sign.1 + ripples.1)) == place
}
