// A lake's name is whole, and by its own water.
import test_tabs { BrowserTab, css, wait }
import ./reading { Spot, distance_to_rings, drawn_lines, from_middle, mark, open_atlas }

with test_tabs

// The line that a lake's name is centered on.
fn line_of(tab: BrowserTab, name: Str) -> List<Spot> {
  id = tab.attribute(css(".lake-name > *", text: name), "href") else panic("it's on a line")
  drawn_lines(tab, id)[0]
}

// A lake that has open water, and the line of its name.
data Lake { name: Text, pools: List<List<Spot>>, line: List<Spot> }

// Each of the year's lakes has to be named.
fn read_lakes(tab: BrowserTab) -> List<Lake> {
  tab.texts(css("section.lakes li")).map(name => {
    Lake { name, pools: drawn_lines(tab, "{mark(name)} .pool"), line: line_of(tab, name) }
  })
}

fn expect_by_own_water(lakes: [Lake]) {
  for lake in lakes {
    middle = from_middle(lake.line, 0.0)
    own = distance_to_rings(lake.pools, middle)
    expect 5.0 * own <= 200.0
    expect lakes.all(other => distance_to_rings(other.pools, middle) >= own)
  }
}

test "a name follows its lake's last water, to the same position however the reader gets there" {
  set_time_limit(5m)
  (valley, year, name) = each((3, 1970, "Dead Arm"), (33, 1950, "Lost Reach"))
  tab = open_atlas("/?valley={valley}&year={year - 20}")
  tab.set_frame_rate(4)
  tab.click("Play")
  wait(1500ms)
  while tab.value("Year") < "{year}" { tab.press(".") }

  expect tab.value("Year") == "{year}"
  expect_by_own_water(read_lakes(tab))
  played = line_of(tab, name)
  wait(1s)
  tab.reload()
  wait(1s)
  expect line_of(tab, name) == played
}

test "in every year, each name is by its own water, and none moves twice in a second of playing" {
  set_time_limit(20m)
  tab = open_atlas("/?valley=3")
  var stays = Map<Text, (List<Spot>, Int)>()
  for year in 1700..=2000 {
    tab.type("Year", "{year}")
    lakes = read_lakes(tab)
    expect_by_own_water(lakes)
    for lake in lakes {
      if stays.get(lake.name) is some((line, since)) {
        if line == lake.line { continue }
        expect year - since >= 12
      }

      stays[lake.name] = (lake.line, year)
    }
  }

  expect stays.size > 20
}
