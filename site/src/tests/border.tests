// The border, and the two countries' colors.
import test_tabs { css }
import ../rules/atlas { Atlas }
import ./helpers/driving { open_atlas }
import ./helpers/plane { SheetPoint, is_filled, passes_through }
import ./helpers/reading { drawn_lines }

with test_tabs

test "the border starts in the river, with Aldermark to its north" {
  set_time_limit(3m)
  tab = open_atlas()
  tab.type("Year", "1700")
  expect drawn_lines(tab, ".map .border.floating") == drawn_lines(tab, "#river")

  aldermark = drawn_lines(tab, "#aldermark")
  expect is_filled(aldermark, (2000.0, 50.0)) and not is_filled(aldermark, (2000.0, 1150.0))
}

test "all of the sheet is painted in exactly one country's color" {
  set_time_limit(3m)
  tab = open_atlas()
  for year in ["1700", "1870", "2000"] {
    tab.type("Year", year)
    (aldermark, serrava) = (drawn_lines(tab, "#aldermark"), drawn_lines(tab, "#serrava"))
    for x in 0..=4200 by 100 {
      for y in 0..=1200 by 100 {
        expect is_filled(aldermark, (F64(x), F64(y))) != is_filled(serrava, (F64(x), F64(y)))
      }
    }
  }
}

test "each country's color is given to its own shape, by the even-odd rule" {
  set_time_limit(3m)
  tab = open_atlas()
  for country in ["aldermark", "serrava"] {
    wash = "[fill-rule=evenodd] > .wash.{country}"
    expect tab.attribute(css(wash), "href") == "#{country}"
    expect tab.attribute(css(wash), "clip-path") == "url(#in-{country})"
    expect tab.attribute(css("#in-{country} > [clip-rule=evenodd]"), "href") == "#{country}"
  }
}

fn pieces(lines: [List<SheetPoint>]) -> List<Text> {
  lines.flat_map(line => List.filled_by(line.size - 1, i => "{line[i]} to {line[i + 1]}"))
}

test "the border is drawn just where the colors meet, and floats only in midstream" {
  set_time_limit(5m)
  tab = open_atlas()
  for year in 1700..=2000 by 25 {
    tab.type("Year", "{year}")
    floating = pieces(drawn_lines(tab, ".map .border.floating"))
    fixed = pieces(drawn_lines(tab, ".map .border.fixed"))
    edges = pieces(drawn_lines(tab, "#aldermark").map(ring => ring + [ring[0]]))
    expect (floating + fixed).sorted() == edges.sorted()

    midstream = Set.of(pieces(drawn_lines(tab, "#river")))
    expect floating.size > 50 and floating.all(piece => midstream.has(piece))
  }
}

test "a cutoff leaves a lake, with the border running through it" {
  set_time_limit(3m)
  tab = open_atlas()
  lake = Atlas(1).lakes[0]
  tab.type("Year", "{lake.formed - 1}")
  expect tab.count(css(".map .pool")) == 0

  tab.type("Year", "{lake.formed}")
  expect tab.texts(css(".lake-name")).has(lake.name)
  middle = lake.bed[lake.bed.size / 2]
  expect not passes_through(drawn_lines(tab, "#river"), middle.x, middle.y)
  expect passes_through(drawn_lines(tab, ".map .border.fixed"), middle.x, middle.y)

  tab.type("Year", "{lake.formed + 25}")
  expect passes_through(drawn_lines(tab, ".map .border.fixed"), middle.x, middle.y)
}
