// The address holds the valley, the year and the open story.
import test_tabs { BrowserTab, css, wait }
import ./helpers/driving { open_atlas, open_story }
import ./helpers/reading { is_in_view }

with test_tabs

test "README.md's example opens Eelsby in the year in which it's stranded" {
  set_time_limit(3m)
  tab = open_atlas("/?valley=1&year=1741&story=Eelsby")
  expect tab.texts(css(".story h2")) == ["Eelsby"]
  expect tab.texts(css(".now")) == ["1741: Aldermark, stranded on the south bank"]
  tab.press(",")
  expect tab.texts(css(".now")) == ["1740: Aldermark, on the north bank"]
}

test "a reload comes back to the same year and story" {
  set_time_limit(3m)
  tab = open_atlas("/?valley=3")
  tab.set_reduced_motion(true)
  tab.click("Find a story")
  tab.type("Year", "1777")
  story = tab.texts(css(".story"))
  wait(1s)
  expect tab.address().starts_with("/?valley=3&year=1777&story=") and tab.is_focused("Year")

  tab.reload()
  wait(1s)
  expect tab.value("Year") == "1777" and tab.texts(css(".story")) == story
  expect is_in_view(tab, tab.texts(css(".story h2"))[0])
}

test "another valley closes the story, even in midflight, and Back returns to it" {
  set_time_limit(3m)
  tab = open_atlas()
  tab.set_frame_rate(4)
  tab.click("Find a story")
  wait(500ms)
  (story, river) = (tab.texts(css(".story")), tab.attribute(css("#river"), "d"))
  tab.click("Another valley")
  wait(1s)
  expect tab.count(css(".story")) == 0 and tab.attribute(css("#river"), "d") != river
  arrived_at = tab.value("Distance along the valley")
  tab.reload()
  wait(1s)
  expect tab.value("Distance along the valley") == arrived_at

  tab.back()
  wait(1s)
  expect tab.texts(css(".story")) == story and tab.attribute(css("#river"), "d") == river
}

test "the valley after the last is the first" {
  set_time_limit(3m)
  tab = open_atlas("/?valley=4294967295")
  tab.click("Another valley")
  wait(1s)
  expect tab.address() == "/?valley=0&year=1900"
}

test "an address that makes no sense opens the usual valley" {
  set_time_limit(3m)
  tab = open_atlas("/?valley=-5&year=9999&story=Atlantis")
  wait(1s)
  expect tab.address() == "/?valley=1&year=2000" and tab.is_visible("Find a story")
}

test "a story that's opened while the years are playing survives a reload" {
  set_time_limit(3m)
  tab = open_atlas()
  tab.set_frame_rate(4)
  tab.click("Watch from 1700")
  open_story(tab, "Eelsby")
  wait(3s)
  tab.reload()
  wait(1s)
  expect tab.texts(css(".story h2")) == ["Eelsby"]
  expect "1724" <= tab.value("Year") <= "1736"
}

type Step = play_or_pause | next_year | open_story | close_story

fn expect_address_to_follow(tab: BrowserTab, step: Step) {
  match step {
    :play_or_pause => tab.press("p")
    :next_year => tab.press(".")
    :open_story => open_story(tab, "Eelsby")
    :close_story => tab.press("escape")
  }

  earliest = tab.value("Year")
  wait(1s)
  story = tab.texts(css(".story h2")).map(name => "&story={name}").join("")
  year = tab.address().strip_prefix("/?valley=1&year=")?.strip_suffix(story)
  expect year is some(digits) and digits.size == 4 and earliest <= digits <= tab.value("Year")
}

test "after any two steps, the address has the open story and is at most a second behind" {
  set_time_limit(5m)
  tab = open_atlas()
  tab.set_frame_rate(4)
  for first in Step.all {
    for second in Step.all {
      tab.type("Year", "1800")
      for step in [first, second] { expect_address_to_follow(tab, step) }
    }
  }
}
