// A farm's or a village's story matches the shapes that the page draws, year for year.
import test_tabs { BrowserTab, css }
import ../rules/atlas { Atlas }
import ./helpers/driving { mark, open_atlas, open_story }
import ./helpers/plane { SheetPoint, distance_to, is_filled, north_of }
import ./helpers/reading {
  Period, drawn_at, drawn_lines, offset_of, read_sites, read_story, rounding, site_of, title_in,
  years_in,
}

with test_tabs

data Told { name: Text, at: SheetPoint, story: List<Period>, floods: List<(Int, Int)> }

fn Told.is_flooded(self, year: Int) -> Bool {
  @floods.any(((from, until)) => from <= year <= until)
}

fn floods_in(text: Str) -> List<(Int, Int)> {
  text.replace(". ", ".\n").lines().filter_map(sentence => {
    if sentence.strip_prefix("Under water in ") is some(rest) { return years_in(rest.cut(',').0) }
    rest = try sentence.strip_prefix("It’s under water from ")
    (years_in(rest.cut(' ').0).0, 2000)
  })
}

// Reads a place's story, and checks that its summary and its ribbon add up to the same.
fn read_place(tab: BrowserTab, name: Str, at: SheetPoint) -> Told {
  story = read_story(tab, name)
  titles = List.filled_by(301, age => title_in(story, 1700 + age) else panic("it starts in 1700"))
  countries = titles.map(title => "{title.cut(',').0}")
  moves = List.filled_by(300, age => countries[age] != countries[age + 1]).count(is_move => is_move)
  stranded = titles.count(title => title.contains("stranded"))

  how_often = ["never changes country", "changes country once", "changes country twice"].get(moves)
    else "changes country {moves} times"
  how_long = if stranded == 0 {
    "never stranded"
  } else {
    "stranded for {stranded.with_noun("year", "years")}"
  }

  expect tab.texts(css(".summary"))[0].ends_with(" {how_often} and is {how_long}.")
  expect tab.texts(css(".ribbon span")) == Set.of(countries).map(country => {
    "{countries.count(other => other == country).with_noun("year", "years")} in {country}"
  })

  Told { name, at, story, floods: story.flat_map(period => floods_in(period.text)) }
}

fn expect_shapes_as_told(tab: BrowserTab, places: [Told], year: Int) {
  (aldermark, hatched) = (drawn_lines(tab, "#aldermark"), drawn_lines(tab, ".wrong-bank"))
  river = drawn_lines(tab, "#river")[0]
  north = [north_of(river)]
  width = tab.attribute(css(".map .river.shallows"), "stroke-width")?.to_float()
    else panic("it has a width")
  for place in places {
    (at, title) = (place.at, title_in(place.story, year) else panic("it starts in 1700"))
    from_midstream = distance_to(river, at)
    expect is_filled(north, at) == title.ends_with("north bank") or from_midstream < rounding
    expect (from_midstream <= width / 2.0) == place.is_flooded(year)
      or from_midstream.is_near(width / 2.0, rounding)

    is_as_told = is_filled(aldermark, at) == title.starts_with("Aldermark")
      and is_filled(hatched, at) == title.contains("stranded")
    expect is_as_told or hatched.any(ring => distance_to(ring + [ring[0]], at) < rounding)

    // The ground under a sign that has moved is as the story says too, however near the border.
    if not place.is_flooded(year) { continue }
    sign = drawn_at(tab, place.name)
    expect is_filled(aldermark, sign) == title.starts_with("Aldermark")
    expect is_filled(north, sign) == title.ends_with("north bank")
    expect is_filled(hatched, sign) == title.contains("stranded")
  }
}

fn expect_signs_as_told(tab: BrowserTab, places: [Told], year: Int) {
  for (class, word) in [
    ("aldermark", "Aldermark"), ("serrava", "Serrava"), ("stranded", "stranded"),
  ] {
    told = places.filter(place => (title_in(place.story, year) else "").contains(word))
    expect tab.texts(css(".map .place.{class} text")) == told.map(place => place.name)
  }

  flooded = places.filter(place => place.is_flooded(year))
  expect tab.texts(css(".map .place.flooded text")) == flooded.map(place => place.name)
  expect tab.texts(css(".map .ripples ~ text")) == flooded.map(place => place.name)
}

// A flooded place has its ripples on its site, and its sign on dry ground. Any other sign is at
// home.
fn expect_signs_on_dry_ground(tab: BrowserTab, places: [Told], year: Int) {
  river = drawn_lines(tab, "#river")[0]
  for place in places.filter(place => place.is_flooded(year) or place.is_flooded(year - 1)) {
    sign = drawn_at(tab, place.name)
    if not place.is_flooded(year) {
      expect sign == place.at
      continue
    }

    (east, south) = offset_of(tab, "{mark(place.name)} .ripples")
    expect (sign.0 + east - place.at.0).hypot(sign.1 + south - place.at.1) < rounding
    expect 5.0 * east.hypot(south) <= 150.0 and 5.0 * distance_to(river, sign) >= 55.0 + 30.0
  }
}

fn expect_valley_as_told(number: Int) {
  tab = open_atlas("/?valley={number}")
  places = read_sites(tab).map(((name, at)) => read_place(tab, name, at))
  expect places.size > 100 and places.sum(place => place.floods.size) > 100

  for year in 1700..=2000 {
    tab.type("Year", "{year}")
    expect_shapes_as_told(tab, places, year)
    expect_signs_as_told(tab, places, year)
    expect_signs_on_dry_ground(tab, places, year)

    // The year's line is read where it's likeliest to be wrong, as a flood begins or ends.
    place = places.first_where(place => place.is_flooded(year) != place.is_flooded(year - 1))
      else continue
    open_story(tab, place.name)
    water = if place.is_flooded(year) { " (under water)" } else { "" }
    expect tab.texts(css(".now")) == ["{year}: {title_in(place.story, year) else ""}{water}"]
  }
}

test "every place in the first valley is drawn as its story says, year for year" {
  set_time_limit(20m)
  expect_valley_as_told(1)
}

test "so is every place in a valley where a farm's pocket is washed away" {
  set_time_limit(20m)
  expect_valley_as_told(25)
}

// What someone would say of a point, going only by the shapes on the map.
fn read_from_map(tab: BrowserTab, at: SheetPoint) -> Text {
  river = drawn_lines(tab, "#river")[0]
  is_north = is_filled([north_of(river)], at)
  match (is_filled(drawn_lines(tab, "#aldermark"), at), is_north) {
    (true, true) => "Aldermark, on the north bank"
    (true, false) => "Aldermark, stranded on the south bank"
    (false, true) => "Serrava, stranded on the north bank"
    (false, false) => "Serrava, on the south bank"
  }
}

// The stranded place with the longest story.
fn busiest() -> Text {
  stranded = Atlas(1).places.filter(place => place.story.years_stranded() > 0)
  stranded.max_by(place => place.story.chapters.size)?.name else panic("there are places")
}

test "a farm's story matches the drawn map, year for year" {
  set_time_limit(10m)
  (tab, name) = (open_atlas(), busiest())
  tab.click("Show all")
  tab.click(css(mark(name)))
  expect tab.texts(css(".story h2")) == [name]

  at = site_of(tab, name)
  var northern_years = 0, flooded_years = 0
  for year in 1700..=2000 {
    tab.type("Year", "{year}")
    seen = read_from_map(tab, at)
    expect tab.texts(css(".period[aria-current] strong")) == [seen]
    expect is_filled(drawn_lines(tab, ".wrong-bank"), at) == seen.contains("stranded")

    sign = tab.attribute(css(mark(name)), "class") else ""
    expect sign.contains("aldermark") == seen.contains("Aldermark")
    expect sign.contains("stranded") == seen.contains("stranded")
    if seen.contains("Aldermark") { northern_years += 1 }

    expect sign.contains("flooded") == (distance_to(drawn_lines(tab, "#river")[0], at) <= 11.0)
    water = if sign.contains("flooded") { " (under water)" } else { "" }
    expect tab.texts(css(".now")) == ["{year}: {seen}{water}"]
    if sign.contains("flooded") { flooded_years += 1 }
  }

  expect 0 < flooded_years < 301
  expect tab.texts(css(".ribbon span")).sorted()
    == ["{northern_years} years in Aldermark", "{301 - northern_years} years in Serrava"].sorted()
}

test "a chapter takes the map to its first year, and the story can be closed" {
  set_time_limit(3m)
  tab = open_atlas()
  tab.click("Show all")
  tab.click(css(mark(busiest())))
  tab.click(css(".periods > :nth-child(2) button"))
  year = tab.value("Year")
  expect tab.texts(css(".period .years"))[1].starts_with(year)
  expect tab.attribute(css(".needle"), "x") == year
  expect tab.count(css(".band[x=\"{year}\"]")) == 1

  tab.click("Close the story")
  expect tab.count(css(".story")) == 0
}
