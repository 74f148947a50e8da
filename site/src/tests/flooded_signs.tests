// A flooded place's sign stands on dry ground, and ripples mark its site.
import test_tabs { BrowserTab, css, wait }
import ../rules/atlas { Atlas }
import ./helpers/driving { mark, open_atlas }
import ./helpers/plane { SheetPoint, is_filled, north_of }
import ./helpers/reading { drawn_at, drawn_lines, read_sites, site_of }

with test_tabs

table Compass     | degrees: F64 {
  north           | 0.0
  northeast       | 45.0
  east            | 90.0
  east_southeast  | 112.5
  southwest       | 225.0
  west_southwest  | 247.5
  north_northwest | 337.5
}

// Whether the sign is that far from the site, give or take 10 m, and nearest to that compass point.
fn is_moved(site: SheetPoint, sign: SheetPoint, meters: F64, toward: Compass) -> Bool {
  (east, north) = (5.0 * (sign.0 - site.0), 5.0 * (site.1 - sign.1))
  turn = east.atan2(north) - toward.degrees.to_radians()
  leeway: F64 = if toward.degrees % 45.0 == 0.0 { 22.5 } else { 11.25 }
  east.hypot(north).is_near(meters, 10.0) and turn.cos() >= leeway.to_radians().cos()
}

fn moved(tab: BrowserTab) -> List<Text> {
  read_sites(tab).filter(((name, site)) => drawn_at(tab, name) != site).map(place => place.0)
}

fn rippled(tab: BrowserTab) -> List<Text> { tab.texts(css(".map .ripples ~ text")) }

test "in 1700 every sign is on its site, and there are no ripples" {
  set_time_limit(3m)
  tab = open_atlas("/?year=1700")
  expect tab.count(css(".map .ripples")) == 0
  for place in Atlas(1).places {
    (x, y) = drawn_at(tab, place.name)
    expect x.is_near(place.at.x, 0.006) and y.is_near(place.at.y, 0.006)
  }
}

test "in 1760 just six signs have moved, and each has left ripples" {
  set_time_limit(3m)
  tab = open_atlas("/?year=1760")
  six: List<Text> = [
    "Saltney", "Plover Farm", "Corte Rossa", "Ca’ Pigra", "Ca’ Bianca", "Casa Salvia",
  ]
  expect moved(tab) == six and rippled(tab) == six and tab.count(css(".map .awash")) == 0
  expect is_moved(site_of(tab, "Casa Salvia"), drawn_at(tab, "Casa Salvia"), 48.0, :east)
  expect is_moved(site_of(tab, "Ca’ Pigra"), drawn_at(tab, "Ca’ Pigra"), 44.0, :north_northwest)
}

test "Saltney's sign changes banks as the river crosses it, and is back in the first dry year" {
  set_time_limit(3m)
  tab = open_atlas("/?year=1750")
  site = drawn_at(tab, "Saltney")
  expect ((5.0 * site.0).round(), (5.0 * site.1).round()) == (4586.0, 2420.0)
  expect site == site_of(tab, "Saltney") and not rippled(tab).has("Saltney")

  for (year, meters, toward) in [
    (1751, 34.0, Compass.northeast),
    (1760, 68.0, Compass.northeast),
    (1785, 31.0, Compass.southwest),
  ] {
    tab.type("Year", "{year}")
    expect is_moved(site, drawn_at(tab, "Saltney"), meters, toward) and rippled(tab).has("Saltney")
  }

  tab.type("Year", "1786")
  expect drawn_at(tab, "Saltney") == site and not rippled(tab).has("Saltney")
}

test "Fern Garth's ring goes with its sign, and the sign and the ripples both open its story" {
  set_time_limit(3m)
  tab = open_atlas("/?valley=1&year=1940&story=Fern%20Garth")
  farm = mark("Fern Garth")
  expect is_moved(site_of(tab, "Fern Garth"), drawn_at(tab, "Fern Garth"), 57.0, :northeast)

  ring = tab.bounding_box(css("{farm}[aria-pressed=true] .target"))
  house = tab.bounding_box(css("{farm} .houses"))
  expect (ring.x + ring.width / 2.0).is_near(house.x + house.width / 2.0, 0.5)
  expect tab.bounding_box(css("{farm} text")).y > ring.y + ring.height
  expect tab.texts(css(".now")) == ["1940: Aldermark, on the north bank (under water)"]
  expect tab.texts(css(".period"))[0]
    .ends_with("Under water in 1882–1992, it’s rebuilt on the same spot.")

  for part in [".ripples", ".houses"] {
    tab.click("Close the story")
    tab.click(css("{farm} {part}"))
    wait(1s)
    expect tab.texts(css(".story h2")) == ["Fern Garth"] and tab.count(css(".map .pin")) == 0
  }
}

test "a sign passes over nearer ground that's in the other country, or on the other bank" {
  set_time_limit(5m)
  (valley, year, name, standing, meters, toward) = each(
    (2, 1951, "Corte Gazza", "Serrava, on the south bank", 71.0, Compass.southwest),
    (25, 1939, "Corte Fonda", "Aldermark, on the north bank", 85.0, Compass.north),
    (
      18,
      1866,
      "Cascina Nera",
      "Aldermark, stranded on the south bank",
      128.0,
      Compass.east_southeast,
    ),
  )

  tab = open_atlas("/?valley={valley}&year={year}&story={name}")
  expect tab.texts(css(".now")) == ["{year}: {standing} (under water)"]

  sign = drawn_at(tab, name)
  expect is_filled(drawn_lines(tab, "#aldermark"), sign) == standing.starts_with("Aldermark")
  expect is_filled([north_of(drawn_lines(tab, "#river")[0])], sign) == standing.contains("north")
  expect is_moved(site_of(tab, name), sign, meters, toward)
}

test "a sign with no ground of its own in reach stays on its site, faded, and can be tapped" {
  set_time_limit(3m)
  tab = open_atlas("/?valley=3&year=1770&story=Ca’ Bianca")
  (farm, site) = (mark("Ca’ Bianca"), site_of(tab, "Ca’ Bianca"))
  expect is_moved(site, drawn_at(tab, "Ca’ Bianca"), 57.0, :northeast)

  tab.type("Year", "1774")
  expect drawn_at(tab, "Ca’ Bianca") == site
  expect tab.count(css("{farm}.awash")) == 1 and tab.count(css("{farm} .ripples")) == 0
  tab.click("Close the story")
  tab.click(css("{farm} .houses"))
  expect tab.texts(css(".story h2")) == ["Ca’ Bianca"]

  tab.type("Year", "1777")
  expect tab.texts(css(".now"))[0].starts_with("1777: Serrava")
  expect is_moved(site, drawn_at(tab, "Ca’ Bianca"), 81.0, :west_southwest)
  expect tab.count(css("{farm}.awash")) == 0
}

test "ripples add no control and no stop for the keyboard" {
  set_time_limit(3m)
  tab = open_atlas("/?year=2000")
  places = read_sites(tab).size
  expect tab.count(css(".map .place[role=button]")) == places and not rippled(tab).is_empty()
  expect tab.count(css(".map .place [role], .map .place [tabindex]")) == 0

  // The focus stays on a sign as it goes home.
  tab.type("Year", "1785")
  tab.focus(css(mark("Saltney")))
  tab.press(".")
  expect tab.value("Year") == "1786" and tab.is_focused(css(mark("Saltney")))
}

fn signs(tab: BrowserTab) -> List<(Text, SheetPoint)> {
  rippled(tab).map(name => (name, drawn_at(tab, name)))
}

test "in 2000 sixteen signs have moved, to the same ground however the reader gets there" {
  set_time_limit(10m)
  tab = open_atlas("/?year=1700")
  tab.set_frame_rate(4)
  tab.click("Play")
  wait(30s)
  expect tab.value("Year") == "2000"
  played = signs(tab)
  expect played.size == 16 and moved(tab) == rippled(tab)
  expect is_moved(site_of(tab, "Lark Croft"), drawn_at(tab, "Lark Croft"), 76.0, :north)

  for year in ["1940", "2000"] { tab.type("Year", year) }

  expect signs(tab) == played
  wait(1s)
  tab.reload()
  wait(1s)
  expect signs(tab) == played
}

test "the key shows the ripples with their sign" {
  set_time_limit(3m)
  tab = open_atlas()
  tab.click("Key")
  expect tab.texts(css(".key li:has(.ripples + .houses)"))
    == ["A flooded farm, moved ashore. Ripples mark its site"]
}
