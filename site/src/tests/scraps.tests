// The scraps on the wrong bank, and their areas.
import test_tabs { BrowserTab, css, wait }
import ./helpers/driving { mark, open_atlas, open_story }
import ./helpers/plane { SheetPoint, distance_to, is_filled, north_of }
import ./helpers/reading { drawn_lines, names_of, read_sites }

with test_tabs

fn entries(tab: BrowserTab, country: Str) -> List<Text> { tab.texts(css(".of-{country} li")) }

test "the year's page gives the tally, each country's total on the wrong bank, and its scraps" {
  set_time_limit(3m)
  tab = open_atlas("/?year=1700")
  expect tab.texts(css(".tally")) == ["Neither country has gained land since 1700"]
  expect tab.texts(css(".scraps .count")) == ["0 ha", "0 ha"] and tab.count(css(".scraps li")) == 0

  tab.type("Year", "1740")
  expect tab.texts(css(".tally")) == ["Aldermark has gained 32 ha from Serrava since 1700"]
  tab.press(".")
  expect tab.texts(css(".tally")) == ["Aldermark has gained 33 ha from Serrava since 1700"]

  tab.type("Year", "1760")
  expect tab.texts(css(".tally")) == ["Aldermark has gained 49 ha from Serrava since 1700"]
  expect tab.texts(css(".scraps .count")) == ["240 ha", "89 ha"]
  expect entries(tab, "aldermark") == [
    "Land round Eelsby, 169 ha",
    "Empty land near Cascina Sola, 69 ha",
    "Empty land near Oxmere, 2 ha",
  ]
  expect entries(tab, "serrava")
    == ["Empty land near Hazel Farm, 57 ha", "Land round Ca’ Oca, 32 ha"]

  tab.type("Year", "2000")
  expect tab.texts(css(".tally")) == ["Serrava has gained 80 ha from Aldermark since 1700"]
  expect tab.texts(css(".scraps .count")) == ["984 ha", "981 ha"]
  (northern, southern) = (entries(tab, "aldermark"), entries(tab, "serrava"))
  expect northern.size == 10 and northern[0] == "Land round Marlow End, 223 ha"
  expect northern[9] == "Empty land near Moss Garth, 1 ha"
  expect southern.size == 11 and southern[0] == "Land round Portolo, 271 ha"
}

fn note(tab: BrowserTab) -> Text { tab.texts(css(".scrap-note p"))[0] }

// The area that's drawn inside these rings, by the even-odd rule, from lines a meter apart.
fn hectares_within(rings: [List<SheetPoint>]) -> F64 {
  var lines = List.filled(6000, List<F64>())
  for ring in rings {
    for i, (ax, ay) in ring {
      (bx, by) = ring[(i + 1) % ring.size]
      (first, end) = ((min(ay, by) * 5.0).round(), (max(ay, by) * 5.0).round())
      for row in first.to_int_clamped(0, 6000)..end.to_int_clamped(0, 6000) {
        share = (((F64(row) + 0.5) / 5.0 - ay) / (by - ay)).clamp(0.0, 1.0)
        lines[row].push((ax + (bx - ax) * share).clamp(0.0, 4200.0))
      }
    }
  }

  lines.sum(xs => xs.sorted_by(x => x).chunks(2).list().sum(run => run[1] - run[0])) * 5.0
    / 10_000.0
}

// Whether the first number in the words is this area, rounded. The scan can be a little out.
fn gives_area(words: Str, hectares: F64) -> Bool {
  numbers = words.replace(",", "").split(' ').filter_map(word => word.to_float())
  numbers.first() is some(shown) and shown.is_near(hectares, 0.52)
}

test "a stranded place's story outlines its scrap, gives its area and links to its neighbors" {
  set_time_limit(3m)
  tab = open_atlas("/?year=1740&story=Eelsby")
  expect tab.count(css(".map .scrap-outline")) == 0
  expect note(tab) == "On its own country’s bank this year."

  tab.press(".")
  expect note(tab).starts_with("In a scrap of 172 ha,")
  expect hectares_within(drawn_lines(tab, ".map .scrap-outline")).is_near(172.0, 0.5)

  tab.type("Year", "2000")
  expect note(tab) == "In a scrap of 189 ha, with"
  expect tab.texts(css(".scrap-note li")) == ["Ash Croft", "Birch Farm", "Bramble Garth"]

  outline = drawn_lines(tab, ".map .scrap-outline")
  tab.press_in(css(".scrap-note button", text: "Birch Farm"), "enter")
  expect tab.texts(css(".story h2")) == ["Birch Farm"]
  expect tab.texts(css(".scrap-note li")) == ["Ash Croft", "Bramble Garth", "Eelsby"]
  expect drawn_lines(tab, ".map .scrap-outline") == outline

  open_story(tab, "Lago Morto")
  expect tab.count(css(".map .scrap-outline")) == 0
}

test "a spot's water and its scrap are as the map draws them, year for year" {
  set_time_limit(20m)
  tab = open_atlas("/?year=2000&spot=1600,3800")
  at = (320.0, 760.0)
  places = read_sites(tab)
  lakes = names_of(tab, ".lake").filter(name => {
    distance_to(drawn_lines(tab, "{mark(name)} .bed")[0], at) < 30.0
  })

  var stranded_years = List<Int>()
  for year in 1700..=2000 {
    tab.type("Year", "{year}")
    (line, river) = (tab.texts(css(".now"))[0], drawn_lines(tab, "#river")[0])
    pools = lakes.map(name => "{mark(name)} .pool").filter(pool => tab.count(css(pool)) > 0)
    expect line.ends_with("(under water)")
      == (distance_to(river, at) <= 11.0
        or pools.any(pool => is_filled(drawn_lines(tab, pool), at)))
    expect line.contains("Aldermark") == is_filled(drawn_lines(tab, "#aldermark"), at)
    expect line.contains("north bank") == is_filled([north_of(river)], at)
    expect line.contains("stranded") == (tab.count(css(".map .scrap-outline")) == 1)
    if not line.contains("stranded") { continue }

    stranded_years.push(year)
    outline = drawn_lines(tab, ".map .scrap-outline")
    expect is_filled(outline, at)
    expect gives_area(tab.texts(css(".scrap-note b"))[0], hectares_within(outline))
    expect tab.texts(css(".scrap-note li"))
      == places.filter(place => is_filled(outline, place.1)).map(place => place.0).sorted()
  }

  expect stranded_years == List.filled_by(137, i => 1741 + i)
}

test "the tally and the totals are those of the painted ground" {
  set_time_limit(10m)
  tab = open_atlas("/?valley=25&year=1700")
  at_treaty = hectares_within(drawn_lines(tab, "#aldermark"))
  for year in 1725..=2000 by 25 {
    tab.type("Year", "{year}")
    aldermark = drawn_lines(tab, "#aldermark")
    north_bank = [north_of(drawn_lines(tab, "#river")[0])]
    (gain, tally) = (hectares_within(aldermark) - at_treaty, tab.texts(css(".tally"))[0])
    expect tally.starts_with(if gain > 0.0 { "Aldermark has" } else { "Serrava has" })
    expect gives_area(tally, gain.abs())

    // The hatching is both totals together, and they differ by Aldermark less the north bank.
    both = hectares_within(drawn_lines(tab, ".wrong-bank"))
    excess = hectares_within(aldermark) - hectares_within(north_bank)
    [northern, southern] = tab.texts(css(".scraps .count")) else panic("there are two")
    expect gives_area(northern, (both + excess) / 2.0)
      and gives_area(southern, (both - excess) / 2.0)
  }
}

test "the scrap follows the years as they play, and the chapters stay where they are" {
  set_time_limit(10m)
  tab = open_atlas("/?year=1700&spot=1200,4050")
  tab.set_frame_rate(4)
  for (width, height) in [(1280, 800), (900, 600), (360, 740)] {
    tab.resize(width, height)
    tab.type("Year", "1730")
    top = tab.bounding_box(css(".periods")).y
    tab.press("p")
    var notes = Set<Text>()
    for _ in 0..12 {
      wait(1s)
      notes.add(note(tab))
      expect tab.bounding_box(css(".periods")).y == top
    }

    expect notes.size > 4 and notes.has("On its own country’s bank this year.")
  }
}

test "choosing an entry pins a dry spot in its scrap, and brings it into view" {
  set_time_limit(5m)
  tab = open_atlas("/?year=1760")
  tab.set_reduced_motion(true)
  tab.press_in("Empty land near Cascina Sola, 69 ha", "enter")
  expect tab.texts(css(".now")) == ["1760: Aldermark, stranded on the south bank"]
  expect note(tab) == "In a scrap of 69 ha, with no place in it."
  outline = drawn_lines(tab, ".map .scrap-outline")
  expect is_filled(outline, (240.0, 810.0)) and tab.is_focused(css(".story h2"))

  tab.resize(360, 740)
  tab.click("Close the story")
  tab.type("Year", "2000")
  for entry in tab.texts(css(".scraps li")) {
    tab.click(entry)
    expect entry.ends_with(", {tab.texts(css(".scrap-note b"))[0]}")
    expect tab.bounding_box(css(".map .pin")).overlaps(tab.bounding_box(css(".plate")))
    tab.press("escape")
  }
}

test "a place that's alone in its scrap is told so" {
  set_time_limit(3m)
  tab = open_atlas("/?valley=1&year=1760&story=Ca’ Oca")
  expect note(tab) == "In a scrap of 32 ha, with no other place in it."
}

test "a scrap of under a hectare is told and outlined, but isn't listed" {
  set_time_limit(5m)
  tab = open_atlas("/?valley=25&year=1959&spot=30,2880")
  tab.set_reduced_motion(true)
  expect tab.texts(css(".now"))[0].starts_with("1959: Serrava, stranded")
  expect note(tab) == "In a scrap of under 1 ha, with no place in it."
  at = (6.0, 576.0)
  expect is_filled(drawn_lines(tab, ".map .scrap-outline"), at)

  tab.press("escape")
  expect entries(tab, "serrava").size == 13
  for i in 1..=13 {
    tab.click(css(".of-serrava li:nth-child({i}) button"))
    expect not is_filled(drawn_lines(tab, ".map .scrap-outline"), at)
    tab.press("escape")
  }
}
