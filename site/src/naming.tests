// A lake's name is whole, and by its own water.
import test_tabs { BrowserTab, css, wait }
import ./reading { Spot, distance_to_rings, drawn_lines, from_middle, mark, open_atlas }

with test_tabs

// The line that a lake's name is centered on.
fn line_of(tab: BrowserTab, name: Str) -> List<Spot> {
  id = tab.attribute(css(".lake-name > *", text: name), "href") else panic("it's on a line")
  drawn_lines(tab, id)[0]
}

fn expect_by_own_water(tab: BrowserTab, name: Str) {
  middle = from_middle(line_of(tab, name), 0.0)
  own = distance_to_rings(drawn_lines(tab, "{mark(name)} .pool"), middle)
  expect 5.0 * own <= 200.0
  for other in tab.texts(css("section.lakes li")) {
    expect distance_to_rings(drawn_lines(tab, "{mark(other)} .pool"), middle) >= own
  }
}

test "a name follows its lake's last water, to the same position however the reader gets there" {
  set_time_limit(5m)
  (valley, year, name) = each((3, 1970, "Dead Arm"), (33, 1950, "Lost Reach"))
  tab = open_atlas("/?valley={valley}&year={year - 20}")
  tab.set_frame_rate(4)
  tab.click("Play")
  wait(1500ms)
  while tab.value("Year") < "{year}" { tab.press(".") }

  expect tab.value("Year") == "{year}"
  expect_by_own_water(tab, name)
  played = line_of(tab, name)
  wait(1s)
  tab.reload()
  wait(1s)
  expect line_of(tab, name) == played
}
