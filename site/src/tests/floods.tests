// A story has a place under water in just the years that the map does.
import test_tabs { BrowserTab, css }
import ./helpers/driving { open_atlas, open_story }
import ./helpers/plane { distance_to }
import ./helpers/reading { drawn_lines, site_of }

with test_tabs

fn passage(tab: BrowserTab, years: Text) -> Text {
  index = tab.texts(css(".period .years")).find(years) else panic("there's such a chapter")
  tab.texts(css(".period > :last-child"))[index]
}

fn line_in(tab: BrowserTab, year: Int) -> Text {
  tab.type("Year", "{year}")
  tab.texts(css(".now"))[0]
}

test "a flood that changes neither a farm's bank nor its country is still told" {
  set_time_limit(3m)
  tab = open_atlas()
  open_story(tab, "Fern Garth")
  expect tab.texts(css(".period .years")) == ["1700–2000"]
  expect passage(tab, "1700–2000")
    .ends_with("in honey. Under water in 1882–1992, it’s rebuilt on the same spot.")
  expect line_in(tab, 1881) == "1881: Aldermark, on the north bank"
  expect line_in(tab, 1882) == "1882: Aldermark, on the north bank (under water)"
  expect line_in(tab, 1992) == "1992: Aldermark, on the north bank (under water)"
  expect line_in(tab, 1993) == "1993: Aldermark, on the north bank"
}

test "a flood within a chapter ends its passage, for farms and villages alike" {
  set_time_limit(3m)
  tab = open_atlas("/?valley=3")
  open_story(tab, "Ca’ Dolce")
  expect passage(tab, "1811–2000").ends_with(
    "to Aldermark. Under water in 1800–1835, it’s rebuilt on the same spot. "
      + "The tax collector arrives by boat, and wants crowns. "
      + "Under water in 1846–1920, it’s rebuilt on the same spot."
  )

  open_story(tab, "Ca’ Alta")
  expect passage(tab, "1700–2000").ends_with("It’s under water from 1958 on.")
  expect not passage(tab, "1700–2000").contains("rebuilt")

  open_story(tab, "Nethercote")
  expect passage(tab, "1700–1963").contains("Under water in 1882–1896,")
  expect not passage(tab, "1964–2000").contains("water")
}

test "a flood that touches three chapters is told once, and is in the year's line throughout" {
  set_time_limit(3m)
  tab = open_atlas("/?valley=2")
  open_story(tab, "Birch Farm")
  expect passage(tab, "1763–1786").contains("Under water in 1747–1803,")
  expect tab.texts(css(".period")).count(text => text.contains("1747–1803")) == 1
  expect passage(tab, "1787–2000").ends_with("It’s under water from 1994 on.")
  expect line_in(tab, 1750) == "1750: Aldermark, on the north bank (under water)"
  for year in [1770, 1803] { expect line_in(tab, year).ends_with(" (under water)") }
}

test "a stranded farm that's under water keeps its country" {
  set_time_limit(3m)
  tab = open_atlas("/?valley=3")
  open_story(tab, "Clover Croft")
  expect passage(tab, "1757–1840").contains("Under water in 1792–1794,")
  expect passage(tab, "1841–2000").contains("Under water in 1830–1855,")
  expect line_in(tab, 1793) == "1793: Aldermark, stranded on the south bank (under water)"

  tab.click("Close the story")
  expect tab.has_text(css("section.aldermark"), "Cut off from Aldermark")
  expect tab.texts(css("section.aldermark li")).has("Clover Croft")
}

test "a village that's never flooded has no word of a flood, in any year" {
  set_time_limit(10m)
  tab = open_atlas()
  open_story(tab, "Eelsby")
  for year in 1700..=2000 {
    bank = if year <= 1740 { "on the north bank" } else { "stranded on the south bank" }
    expect line_in(tab, year) == "{year}: Aldermark, {bank}"
    expect tab.texts(css(".period > :last-child")) == [
      "The treaty draws the border down the middle of the Wend, and gives the village to "
        + "Aldermark. Its market is known for flax.",
      "The river cuts through the neck of its loop, and the old bed becomes Lago Morto. A jump "
        + "moves no border, so the village changes banks and keeps its country. The church clock "
        + "goes on keeping the time of Aldermark.",
    ]
  }
}

test "a farm that's under water at a sharp bend is painted in the river" {
  set_time_limit(3m)
  tab = open_atlas("/?valley=446")
  open_story(tab, "Ca’ Pigra")
  expect line_in(tab, 1764).ends_with(" (under water)")
  expect distance_to(drawn_lines(tab, "#river")[0], site_of(tab, "Ca’ Pigra")) <= 11.0
}

// The other tests take the water to be all that's within half its width of midstream.
test "the river's banks go round the outside of each corner" {
  set_time_limit(3m)
  expect open_atlas().attribute(css("#river"), "stroke-linejoin") == "round"
}
