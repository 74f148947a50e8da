// A lake's or a bridge's story matches the shapes that the page draws, year for year.
import test_tabs { BrowserTab, css }
import ../rules/atlas { Atlas }
import ./helpers/driving { mark, open_atlas, open_story }
import ./helpers/plane { SheetPoint, distance_to, is_filled, is_on_sheet }
import ./helpers/reading {
  Period, angle_of, drawn_at, drawn_lines, names_of, read_sites, read_story, rounding, title_in,
}

with test_tabs

data Lake { name: Text, story: List<Period>, bed: List<SheetPoint> }
data Bridge { name: Text, story: List<Period>, at: SheetPoint, angle: F64 }

// The outlines of a lake's pools in one year.
data Water { lake: Lake, shores: List<List<SheetPoint>> }

fn read_lake(tab: BrowserTab, name: Str, places: [(Text, SheetPoint)]) -> Lake {
  (story, bed) = (read_story(tab, name), drawn_lines(tab, "{mark(name)} .bed")[0])
  expect tab.has_text(css(".summary"), "cut off in {story[1].from}.")
  expect tab.texts(css(".story .names li"))
    == places.filter(((_, at)) => is_filled([bed], at)).map(place => place.0)
  Lake { name, story, bed }
}

fn read_bridge(tab: BrowserTab, name: Str) -> Bridge {
  story = read_story(tab, name)
  years = story
    .filter(spell => spell.title == "Over the river")
    .sum(spell => spell.until - spell.from + 1)
  expect tab.texts(css(".summary"))
    == ["Built in {story[0].from}, it has the river under it for {years} years."]
  expect story[0].text.starts_with("It’s opened")
    and story.count(spell => spell.text.contains("opened")) == 1

  Bridge { name, story, at: drawn_at(tab, name), angle: angle_of(tab, name) }
}

// The point that's this far along the deck from its middle.
fn Bridge.along(self, distance: F64) -> SheetPoint {
  (@at.0 + distance * @angle.cos(), @at.1 + distance * @angle.sin())
}

fn Bridge.is_over(self, water: Water, slack: F64) -> Bool {
  if distance_to(water.lake.bed, @at) >= 30.0 { return false }
  points = List.filled_by(113, i => @along((F64(i) / 56.0 - 1.0) * (14.0 + slack)))
  water.shores.any(shore => points.any(point => is_filled([shore], point)))
}

fn Bridge.title_by_map(self, river: [SheetPoint], waters: [Water], slack: F64) -> Text {
  if [-14.0, 0.0, 14.0].any(arch => distance_to(river, @along(arch)) <= 11.0 + slack) {
    return "Over the river"
  }

  if waters.any(water => @is_over(water, slack)) { "Over a lake" } else { "A dry bridge" }
}

fn expect_bridge_as_told(bridge: Bridge, river: [SheetPoint], waters: [Water], year: Int) {
  title = title_in(bridge.story, year) else return
  expect [-rounding, rounding].any(slack => bridge.title_by_map(river, waters, slack) == title)

  spell = bridge.story.first_where(spell => spell.from == year) else return
  is_over_new_lake =
    waters.any(water => water.lake.story[1].from == year and bridge.is_over(water, 0.0))
  expect spell.text.contains("The river has jumped")
    == (title == "Over a lake" and is_over_new_lake)
}

fn expect_valley_as_told(number: Int) -> List<Period> {
  tab = open_atlas("/?valley={number}&year=2000")
  places = read_sites(tab)
  lakes = names_of(tab, ".lake").map(name => read_lake(tab, name, places))
  bridges = names_of(tab, ".bridge").map(name => read_bridge(tab, name))
  expect lakes.size > 10 and bridges.size > 10
  tab.click("Close the story")

  for year in 1700..=2000 {
    tab.type("Year", "{year}")
    river = drawn_lines(tab, "#river")[0]

    // The lakes that are told as open each have a pool that can be seen, and no others have any.
    open = lakes.filter(lake => title_in(lake.story, year) == "A lake")
    waters = open.map(lake => Water { lake, shores: drawn_lines(tab, "{mark(lake.name)} .pool") })
    expect tab.count(css(".map .pool")) == open.size
    expect waters.all(water => water.shores.any(shore => shore.any(is_on_sheet)))
    expect tab.count(css(".map .bed")) == lakes.count(lake => lake.story[1].from <= year)
    expect tab.texts(css("section.lakes li")) == open.map(lake => lake.name)
    for lake in lakes {
      expect (title_in(lake.story, year) == "Still the river") == (year + 1 == lake.story[1].from)
      if year == lake.story[0].from {
        expect lake.bed.all(point => distance_to(river, point) <= 11.0)
      }

      if year == lake.story[1].from {
        expect distance_to(river, lake.bed[lake.bed.size / 2]) > 11.0
      }
    }

    for bridge in bridges { expect_bridge_as_told(bridge, river, waters, year) }

    dry = bridges.filter(bridge => title_in(bridge.story, year) == "A dry bridge")
    expect tab.count(css(".map .bridge")) == bridges.count(bridge => bridge.story[0].from <= year)
    expect tab.count(css(".map .bridge .note")) == dry.size
    expect tab.texts(css(".dry-bridges li")) == dry.map(bridge => bridge.name)

    wet = bridges.filter(bridge => (title_in(bridge.story, year) else "").starts_with("Over"))
    expect tab.texts(css(".wet-bridges li")) == wet.map(bridge => bridge.name)
  }

  bridges.flat_map(bridge => bridge.story)
}

test "every lake and bridge in the first valley is drawn as its story says, year for year" {
  set_time_limit(20m)
  spells = expect_valley_as_told(1)
  expect spells.any(spell => spell.text.starts_with("The river has jumped"))
}

test "so is each one in a valley where the river creeps away, and leaves a bridge over an old lake" {
  set_time_limit(20m)
  spells = expect_valley_as_told(41)
  expect spells.any(
    spell => spell.from == 1909
      and spell.text == "Only the still water of an old loop is left under the arches."
  )
}

test "a bridge is called dry on the map in just the years that its story says" {
  set_time_limit(3m)
  name = Atlas(1).bridges.first_where(bridge => bridge.underneath(1900) == :grass)?.name else ""
  tab = open_atlas()
  tab.type("Year", "1900")
  tab.click("Show all")
  tab.click(css("{mark(name)} .deck"))
  expect tab.texts(css(".story h2")) == [name]

  for i, title in tab.texts(css(".period strong")) {
    tab.click(css(".periods > :nth-child({i + 1}) button"))
    expect tab.is_visible(css("{mark(name)} .note")) == (title == "A dry bridge")
  }

  tab.click(css(".periods > :first-child button"))
  expect tab.has_text(css(".summary"), "Built in {tab.value("Year")},")
}

test "a lake's story leads to the places that its cutoff moved" {
  set_time_limit(3m)
  atlas = Atlas(1)
  name = atlas.lakes.max_by(lake => atlas.places_inside(lake).size)?.name else ""
  tab = open_atlas()
  tab.type("Year", "2000")
  open_story(tab, name)
  for i, title in tab.texts(css(".period strong")) {
    tab.click(css(".periods > :nth-child({i + 1}) button"))
    expect (tab.count(css("{mark(name)} .pool")) == 1) == (title == "A lake")
  }

  tab.click(css(".names > :first-child button"))
  expect tab.has_text(css(".periods"), "the old bed becomes {name}.")
}

test "a lake whose last water is beyond the edge of the sheet isn't told or listed as a lake" {
  set_time_limit(3m)
  tab = open_atlas("/?year=1937")
  expect tab.texts(css("section.lakes li")).has("Widow’s Elbow")

  tab.type("Year", "1960")
  expect not tab.texts(css("section.lakes li")).has("Widow’s Elbow")
  open_story(tab, "Widow’s Elbow")
  expect tab.texts(css(".period[aria-current] strong")) == ["A marsh"]
}

test "a lake's story gives its length and its spells, and says so if nobody lived in its loop" {
  set_time_limit(3m)
  tab = open_atlas("/?valley=1&story=Monk’s Pool")
  expect tab.texts(css(".summary")) == ["A loop of 3.0 km, cut off in 1741."]
  expect tab.texts(css(".period .years")) == ["1740", "1741–1902", "1903–2000"]
  expect tab.texts(css(".story"))[0].ends_with("Nobody lived inside this loop.")
}

test "the map has the year's ferries, and an old course for every tenth year before it" {
  set_time_limit(3m)
  tab = open_atlas()
  for (year, ferries, old_courses) in [(1700, 4, 0), (1900, 3, 20), (2000, 6, 30)] {
    tab.type("Year", "{year}")
    expect tab.count(css(".map .ferry")) == ferries
    expect tab.count(css(".map .old-courses path")) == old_courses
  }

  tab.type("Year", "1901")
  expect tab.count(css(".map .old-courses path")) == 21
}
