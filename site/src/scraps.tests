import test_tabs { BrowserTab, css }
import ./reading { open_atlas }

with test_tabs

fn entries(tab: BrowserTab, country: Str) -> List<Text> { tab.texts(css(".of-{country} li")) }

test "the year's page gives the tally, each country's total on the wrong bank, and its scraps" {
  set_time_limit(3m)
  tab = open_atlas("/?year=1700")
  expect tab.texts(css(".tally")) == ["Neither country has gained land since 1700"]
  expect tab.texts(css(".scraps .count")) == ["0 ha", "0 ha"] and tab.count(css(".scraps li")) == 0

  tab.type("Year", "1740")
  expect tab.texts(css(".tally")) == ["Aldermark has gained 32 ha from Serrava since 1700"]
  tab.press(".")
  expect tab.texts(css(".tally")) == ["Aldermark has gained 33 ha from Serrava since 1700"]

  tab.type("Year", "1760")
  expect tab.texts(css(".tally")) == ["Aldermark has gained 49 ha from Serrava since 1700"]
  expect tab.texts(css(".scraps .count")) == ["240 ha", "89 ha"]
  expect entries(tab, "aldermark") == [
    "Land round Eelsby, 169 ha",
    "Empty land near Cascina Sola, 69 ha",
    "Empty land near Oxmere, 2 ha",
  ]
  expect entries(tab, "serrava")
    == ["Empty land near Hazel Farm, 57 ha", "Land round Ca’ Oca, 32 ha"]

  tab.type("Year", "2000")
  expect tab.texts(css(".tally")) == ["Serrava has gained 80 ha from Aldermark since 1700"]
  expect tab.texts(css(".scraps .count")) == ["984 ha", "981 ha"]
  (northern, southern) = (entries(tab, "aldermark"), entries(tab, "serrava"))
  expect northern.size == 10 and northern[0] == "Land round Marlow End, 223 ha"
  expect northern[9] == "Empty land near Moss Garth, 1 ha"
  expect southern.size == 11 and southern[0] == "Land round Portolo, 271 ha"
}
