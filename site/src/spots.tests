import test_tabs { BrowserTab, css, wait }
import ./reading { mark, open_atlas }

with test_tabs

fn pinned_at(tab: BrowserTab) -> Text? {
  if tab.count(css(".map .pin")) == 0 { return none }
  tab.attribute(css(".map .pin"), "transform")
}

test "the address opens a spot's story, and another story takes its pin away" {
  set_time_limit(3m)
  tab = open_atlas("/?valley=1&year=1760&spot=1200,4050")
  expect tab.texts(css(".story h2")) == ["Near Cascina Rosa"]
  expect tab.texts(css(".position")) == ["1,200 m east, 4,050 m south"]
  expect tab.texts(css(".now")) == ["1760: Aldermark, stranded on the south bank"]
  expect tab.texts(css(".summary"))
    == ["In three centuries, this spot changes country once and is stranded for 107 years."]
  expect tab.texts(css(".ribbon span")) == ["226 years in Aldermark", "75 years in Serrava"]
  expect tab.texts(css(".period .years")) == ["1700–1740", "1741–1847", "1848–1925", "1926–2000"]
  expect pinned_at(tab) == "translate(240 810)"

  tab.press(".")
  wait(1s)
  expect tab.address() == "/?valley=1&year=1761&spot=1200,4050"

  tab.press_in(css(mark("Eelsby")), "enter")
  wait(1s)
  expect pinned_at(tab) is none and tab.address() == "/?valley=1&year=1761&story=Eelsby"
}

test "a spot in the hills has one chapter, and closing it removes the pin" {
  set_time_limit(3m)
  tab = open_atlas("/?spot=10000,100")
  expect tab.texts(css(".story h2")) == ["Near Rye Holm"]
  expect tab.texts(css(".period > *")) == [
    "1700–2000",
    "Aldermark, on the north bank",
    "The treaty draws the border down the middle of the Wend, and gives the spot to Aldermark.",
  ]

  tab.click("Close the story")
  wait(1s)
  expect pinned_at(tab) is none and tab.address() == "/?valley=1&year=1900"
}

test "the sheet's far corner is a spot, and another valley has no pin" {
  set_time_limit(3m)
  tab = open_atlas("/?spot=21000,6000")
  expect tab.texts(css(".now")) == ["1900: Serrava, on the south bank"]
  expect pinned_at(tab) == "translate(4200 1200)"

  tab.click("Another valley")
  wait(1s)
  expect pinned_at(tab) is none and tab.address() == "/?valley=2&year=1900"
}

test "a spot that isn't two whole numbers on the sheet is ignored" {
  set_time_limit(3m)
  tab = open_atlas("/?spot={each("21001,100", "-1,100", "12.5,100", "100")}")
  expect tab.is_visible("Find a story") and pinned_at(tab) is none
}

test "a known story in the address comes before a spot, and an unknown one doesn't" {
  set_time_limit(3m)
  (story, heading) = each(("Eelsby", "Eelsby"), ("Atlantis", "Near Cascina Sola"))
  tab = open_atlas("/?spot=1600,3800&story={story}")
  expect tab.texts(css(".story h2")) == [heading]
  expect (pinned_at(tab) is none) == (story == "Eelsby")
}
