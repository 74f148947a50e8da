// A lake's name is whole, and by its own water.
import test_tabs { BoundingBox, BrowserTab, css, wait }
import ./helpers/driving { click_sheet, mark, open_atlas }
import ./helpers/plane {
  SheetPoint, distance_to, distance_to_rings, from_middle, gap, is_filled, is_on_sheet, length_of,
}
import ./helpers/reading { boxes_of, drawn_lines }

with test_tabs

// The line that a lake's name is centered on.
fn line_of(tab: BrowserTab, name: Str) -> List<SheetPoint> {
  id = tab.attribute(css(".lake-name > *", text: name), "href") else panic("it's on a line")
  drawn_lines(tab, id)[0]
}

// A lake that has open water, and the line and the width of its name.
data Lake { name: Text, pools: List<List<SheetPoint>>, line: List<SheetPoint>, width: F64 }

// Each of the year's lakes has to be named.
fn read_lakes(tab: BrowserTab) -> List<Lake> {
  tab.texts(css("section.lakes li")).map(name => {
    width = tab.attribute(css(".lake-name", text: name), "textLength")?.to_float()
      else panic("it's drawn to a width")
    Lake { name, pools: drawn_lines(tab, "{mark(name)} .pool"), line: line_of(tab, name), width }
  })
}

// Points along the top, the middle and the bottom of the name's letters.
fn Lake.letters(self) -> List<SheetPoint> {
  List.filled_by(21, i => @width * (F64(i) / 20.0 - 0.5)).flat_map(along => {
    ((x, y), ahead) = (from_middle(@line, along), from_middle(@line, along + 0.1))
    [-80.0, 0.0, 80.0].map(out => (x - out * (ahead.1 - y), y + out * (ahead.0 - x)))
  })
}

// Where a point is in a box, from -1 to 1 each way.
fn within(box: BoundingBox, at: SheetPoint) -> (F64, F64) {
  (2.0 * (at.0 - box.x) / box.width - 1.0, 2.0 * (at.1 - box.y) / box.height - 1.0)
}

fn expect_legible(tab: BrowserTab, lakes: [Lake]) {
  river = drawn_lines(tab, "#river")[0]
  (words, rounds) =
    (boxes_of(tab, ".place > text, .country-name"), boxes_of(tab, ".halo, .ripples"))
  expect words.size > 120 and rounds.size >= 120

  var written = List<SheetPoint>()
  for lake in lakes {
    expect length_of(lake.line) >= lake.width
    letters = lake.letters()
    for at in letters {
      expect is_on_sheet(at)
      expect distance_to(river, at) > 11.0
      expect not lakes.any(other => is_filled(other.pools, at))
      expect not words.any(box => within(box, at) is (x, y) and x.abs() < 1.0 and y.abs() < 1.0)
      expect not rounds.any(box => gap(within(box, at), (0.0, 0.0)) < 1.0)
      expect not written.any(other => (other.0 - at.0).abs() < 2.0 and gap(other, at) < 2.0)
    }

    written += letters
  }
}

fn expect_by_own_water(lakes: [Lake]) {
  for lake in lakes {
    middle = from_middle(lake.line, 0.0)
    own = distance_to_rings(lake.pools, middle)
    expect 5.0 * own <= 200.0
    expect lakes.all(other => distance_to_rings(other.pools, middle) >= own)
  }
}

test "a name follows its lake's last water, to the same position however the reader gets there" {
  set_time_limit(5m)
  (valley, year, name) = each((3, 1970, "Dead Arm"), (33, 1950, "Lost Reach"))
  tab = open_atlas("/?valley={valley}&year={year - 20}")
  tab.set_frame_rate(4)
  tab.click("Play")
  wait(1500ms)
  while tab.value("Year") < "{year}" { tab.press(".") }

  expect tab.value("Year") == "{year}"
  expect_by_own_water(read_lakes(tab))
  played = line_of(tab, name)
  wait(1s)
  tab.reload()
  wait(1s)
  expect line_of(tab, name) == played
}

test "names that were cut short, or were hidden by a name or the river, can be read" {
  set_time_limit(10m)
  (valley, year, name) = each(
    (500, 1980, "Halfmoon Lake"),
    (61, 1710, "Horseshoe Lake"),
    (10, 1980, "Bittern Mere"),
    (8, 1750, "Teal Water"),
    (2, 1860, "Sickle Mere"),
  )

  tab = open_atlas("/?valley={valley}&year={year}")
  lakes = read_lakes(tab)
  expect lakes.any(lake => lake.name == name)
  expect_legible(tab, lakes)
  expect_by_own_water(lakes)
}

test "in every year, each name is whole, clear and by its own water, and doesn't jitter" {
  set_time_limit(20m)
  tab = open_atlas("/?valley=3")
  var stays = Map<Text, (List<SheetPoint>, Int)>()
  for year in 1700..=2000 {
    tab.type("Year", "{year}")
    lakes = read_lakes(tab)
    expect_legible(tab, lakes)
    expect_by_own_water(lakes)
    for lake in lakes {
      if stays.get(lake.name) is some((line, since)) {
        if line == lake.line { continue }

        // That's a second of playing.
        expect year - since >= 12
      }

      stays[lake.name] = (lake.line, year)
    }
  }

  expect stays.size > 20
}

// Widow’s Elbow ends as a sliver between the river and the sheet's edge.
test "a name with no room is left off, and its lake is still listed and can be tapped" {
  set_time_limit(3m)
  tab = open_atlas("/?year=1927")
  expect tab.texts(css(".lake-name")).has("Widow’s Elbow")
  tab.type("Year", "1933")
  expect tab.texts(css("section.lakes li"))
      .filter(name => not tab.texts(css(".lake-name")).has(name))
    == ["Widow’s Elbow"]

  tab.click("Show all")
  wait(1s)
  bed = drawn_lines(tab, "{mark("Widow’s Elbow")} .bed")[0]
  pools = drawn_lines(tab, "{mark("Widow’s Elbow")} .pool")
  click_sheet(
    tab,
    bed.first_where(at => at.0 > 0.0 and is_filled(pools, at)) else panic("it shows"),
  )
  expect tab.texts(css(".story h2")) == ["Widow’s Elbow"]
}

test "a name is drawn over every lake's bed, and a tap on it opens its lake" {
  set_time_limit(3m)
  tab = open_atlas("/?year=1940&story=Dead Arm")
  expect tab.count(css(".lake ~ .lake-name")) == tab.count(css(".pool"))
  expect tab.count(css(".lake-name ~ .lake")) == 0

  tab.click("Close the story")
  click_sheet(tab, from_middle(line_of(tab, "Dead Arm"), 25.0))
  expect tab.texts(css(".story h2")) == ["Dead Arm"]
}

// In valley 1, Horseshoe Lake lies by Aldermark's name, and Widow's Elbow is mostly off the sheet.
test "each lake's name is on the sheet, and clear of the countries' names" {
  set_time_limit(5m)
  tab = open_atlas("/?valley={each(1, 25)}")
  tab.click("Show all")
  wait(1s)
  (map, countries) = (tab.bounding_box(css(".map")), tab.bounding_boxes(css(".country-name")))
  tab.click("Cutoffs")
  for cutoff in tab.texts(css(".chronicle .years")) + ["2000"] {
    tab.type("Year", cutoff)
    for name in tab.bounding_boxes(css(".lake-name")) {
      expect map.x <= name.x and name.x + name.width <= map.x + map.width
      expect not countries.any(country => country.overlaps(name))
    }
  }
}
