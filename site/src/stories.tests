import test_tabs { BrowserTab, css }
import ./rules/atlas { Atlas }
import ./tests/helpers/driving { mark, open_atlas, open_story }
import ./tests/helpers/plane { SheetPoint, distance_to, is_filled, north_of }
import ./tests/helpers/reading { drawn_lines, site_of }

with test_tabs

// What someone would say of a point, going only by the shapes on the map.
fn read_from_map(tab: BrowserTab, at: SheetPoint) -> Text {
  river = drawn_lines(tab, "#river")[0]
  is_north = is_filled([north_of(river)], at)
  match (is_filled(drawn_lines(tab, "#aldermark"), at), is_north) {
    (true, true) => "Aldermark, on the north bank"
    (true, false) => "Aldermark, stranded on the south bank"
    (false, true) => "Serrava, stranded on the north bank"
    (false, false) => "Serrava, on the south bank"
  }
}

// The stranded place with the longest story.
fn busiest() -> Text {
  stranded = Atlas(1).places.filter(place => place.story.years_stranded() > 0)
  stranded.max_by(place => place.story.chapters.size)?.name else panic("there are places")
}

test "a farm's story matches the drawn map, year for year" {
  set_time_limit(10m)
  (tab, name) = (open_atlas(), busiest())
  tab.click("Show all")
  tab.click(css(mark(name)))
  expect tab.texts(css(".story h2")) == [name]

  at = site_of(tab, name)
  var northern_years = 0, flooded_years = 0
  for year in 1700..=2000 {
    tab.type("Year", "{year}")
    seen = read_from_map(tab, at)
    expect tab.texts(css(".period[aria-current] strong")) == [seen]
    expect is_filled(drawn_lines(tab, ".wrong-bank"), at) == seen.contains("stranded")

    sign = tab.attribute(css(mark(name)), "class") else ""
    expect sign.contains("aldermark") == seen.contains("Aldermark")
    expect sign.contains("stranded") == seen.contains("stranded")
    if seen.contains("Aldermark") { northern_years += 1 }

    expect sign.contains("flooded") == (distance_to(drawn_lines(tab, "#river")[0], at) <= 11.0)
    water = if sign.contains("flooded") { " (under water)" } else { "" }
    expect tab.texts(css(".now")) == ["{year}: {seen}{water}"]
    if sign.contains("flooded") { flooded_years += 1 }
  }

  expect 0 < flooded_years < 301
  expect tab.texts(css(".ribbon span")).sorted()
    == ["{northern_years} years in Aldermark", "{301 - northern_years} years in Serrava"].sorted()
}

test "a chapter takes the map to its first year, and the story can be closed" {
  set_time_limit(3m)
  tab = open_atlas()
  tab.click("Show all")
  tab.click(css(mark(busiest())))
  tab.click(css(".periods > :nth-child(2) button"))
  year = tab.value("Year")
  expect tab.texts(css(".period .years"))[1].starts_with(year)
  expect tab.attribute(css(".needle"), "x") == year
  expect tab.count(css(".band[x=\"{year}\"]")) == 1

  tab.click("Close the story")
  expect tab.count(css(".story")) == 0
}

test "a bridge is called dry on the map in just the years that its story says" {
  set_time_limit(3m)
  name = Atlas(1).bridges.first_where(bridge => bridge.underneath(1900) == :grass)?.name else ""
  tab = open_atlas()
  tab.type("Year", "1900")
  tab.click("Show all")
  tab.click(css("{mark(name)} .deck"))
  expect tab.texts(css(".story h2")) == [name]

  for i, title in tab.texts(css(".period strong")) {
    tab.click(css(".periods > :nth-child({i + 1}) button"))
    expect tab.is_visible(css("{mark(name)} .note")) == (title == "A dry bridge")
  }

  tab.click(css(".periods > :first-child button"))
  expect tab.has_text(css(".summary"), "Built in {tab.value("Year")},")
}

test "a lake's story leads to the places that its cutoff moved" {
  set_time_limit(3m)
  atlas = Atlas(1)
  name = atlas.lakes.max_by(lake => atlas.places_inside(lake).size)?.name else ""
  tab = open_atlas()
  tab.type("Year", "2000")
  open_story(tab, name)
  for i, title in tab.texts(css(".period strong")) {
    tab.click(css(".periods > :nth-child({i + 1}) button"))
    expect (tab.count(css("{mark(name)} .pool")) == 1) == (title == "A lake")
  }

  tab.click(css(".names > :first-child button"))
  expect tab.has_text(css(".periods"), "the old bed becomes {name}.")
}

test "a lake whose last water is beyond the edge of the sheet isn't told or listed as a lake" {
  set_time_limit(3m)
  tab = open_atlas("/?year=1937")
  expect tab.texts(css("section.lakes li")).has("Widow’s Elbow")

  tab.type("Year", "1960")
  expect not tab.texts(css("section.lakes li")).has("Widow’s Elbow")
  open_story(tab, "Widow’s Elbow")
  expect tab.texts(css(".period[aria-current] strong")) == ["A marsh"]
}

test "a lake's story gives its length and its spells, and says so if nobody lived in its loop" {
  set_time_limit(3m)
  tab = open_atlas("/?valley=1&story=Monk’s Pool")
  expect tab.texts(css(".summary")) == ["A loop of 3.0 km, cut off in 1741."]
  expect tab.texts(css(".period .years")) == ["1740", "1741–1902", "1903–2000"]
  expect tab.texts(css(".story"))[0].ends_with("Nobody lived inside this loop.")
}
