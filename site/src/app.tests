// The page as a whole. Each of README.md's rules has its page tests in tests/.
import test_tabs { css }
import ./tests/helpers/driving { open_atlas }

with test_tabs

test "the keys step, play and close, except in a text field" {
  set_time_limit(3m)
  tab = open_atlas("/?year=1999")
  for key in [".", ".", ","] { tab.press(key) }

  expect tab.value("Year") == "1999"
  tab.click("Find a story")
  tab.press("p")
  expect tab.is_visible("Pause") and tab.count(css(".story")) == 1
  tab.press("escape")
  expect tab.count(css(".story")) == 0

  tab.click("Index")
  tab.press_in("Find a place", "p")
  tab.click("Close the index")
  expect tab.is_visible("Play")
}

test "nothing that a restless reader does breaks the page" {
  set_time_limit(10m)
  tab = open_atlas()
  tab.set_frame_rate(4)
  tab.run_random_steps(30)
}
