// Any spot can be pinned, and has a story.
import test_tabs { BrowserTab, css, wait }
import ./helpers/driving { click_sheet, mark, open_at_size, open_atlas, open_story, pixel_of }
import ./helpers/reading { drawn_lines }

with test_tabs

fn pinned_at(tab: BrowserTab) -> Text? {
  if tab.count(css(".map .pin")) == 0 { return none }
  tab.attribute(css(".map .pin"), "transform")
}

test "the address opens a spot's story, and another story takes its pin away" {
  set_time_limit(3m)
  tab = open_atlas("/?valley=1&year=1760&spot=1200,4050")
  expect tab.texts(css(".story h2")) == ["Near Cascina Rosa"]
  expect tab.texts(css(".position")) == ["1,200 m east, 4,050 m south"]
  expect tab.texts(css(".now")) == ["1760: Aldermark, stranded on the south bank"]
  expect tab.texts(css(".summary"))
    == ["In three centuries, this spot changes country once and is stranded for 107 years."]
  expect tab.texts(css(".ribbon span")) == ["226 years in Aldermark", "75 years in Serrava"]
  expect tab.texts(css(".period .years")) == ["1700–1740", "1741–1847", "1848–1925", "1926–2000"]
  expect pinned_at(tab) == "translate(240 810)"

  tab.press(".")
  wait(1s)
  expect tab.address() == "/?valley=1&year=1761&spot=1200,4050"

  open_story(tab, "Eelsby")
  wait(1s)
  expect pinned_at(tab) is none and tab.address() == "/?valley=1&year=1761&story=Eelsby"
}

test "a spot in the hills has one chapter, and closing it removes the pin" {
  set_time_limit(3m)
  tab = open_atlas("/?spot=10000,100")
  expect tab.texts(css(".story h2")) == ["Near Rye Holm"]
  expect tab.texts(css(".period > *")) == [
    "1700–2000",
    "Aldermark, on the north bank",
    "The treaty draws the border down the middle of the Wend, and gives the spot to Aldermark.",
  ]

  tab.click("Close the story")
  wait(1s)
  expect pinned_at(tab) is none and tab.address() == "/?valley=1&year=1900"
}

test "the sheet's far corner is a spot, and another valley has no pin" {
  set_time_limit(3m)
  tab = open_atlas("/?spot=21000,6000")
  expect tab.texts(css(".now")) == ["1900: Serrava, on the south bank"]
  expect pinned_at(tab) == "translate(4200 1200)"

  tab.click("Another valley")
  wait(1s)
  expect pinned_at(tab) is none and tab.address() == "/?valley=2&year=1900"
}

test "a spot that isn't two whole numbers on the sheet is ignored" {
  set_time_limit(3m)
  tab = open_atlas("/?spot={each("21001,100", "-1,100", "12.5,100", "100")}")
  expect tab.is_visible("Find a story") and pinned_at(tab) is none
}

test "a known story in the address comes before a spot, and an unknown one doesn't" {
  set_time_limit(3m)
  (story, heading) = each(("Eelsby", "Eelsby"), ("Atlantis", "Near Cascina Sola"))
  tab = open_atlas("/?spot=1600,3800&story={story}")
  expect tab.texts(css(".story h2")) == [heading]
  expect (pinned_at(tab) is none) == (story == "Eelsby")
}

// Whether the pin's point is drawn within a pixel and a half of this pixel of the plate.
fn is_pinned_at(tab: BrowserTab, pixel: (F64, F64)) -> Bool {
  (pin, plate) = (tab.bounding_box(css(".map .pin")), tab.bounding_box(css(".plate")))
  (pin.x + pin.width / 2.0 - plate.x).is_near(pixel.0, 1.5)
    and (pin.y + pin.height - plate.y).is_near(pixel.1, 1.5)
}

test "a tap on open ground pins it, and the pin outlasts a drag and a reload" {
  set_time_limit(5m)
  tab = open_atlas("/?year=1990&story=Eelsby")
  click_sheet(tab, (3300.0, 880.0))
  expect is_pinned_at(tab, pixel_of(tab, (3300.0, 880.0)))
  expect tab.texts(css(".position")) == ["16,500 m east, 4,400 m south"]
  (story, pin) = (tab.texts(css(".story")), pinned_at(tab))
  expect story[0].contains("this spot")

  (x, y) = pixel_of(tab, (3300.0, 880.0))
  tab.point_at(css(".plate"), 300.0, 300.0)
  tab.pointer_down()
  tab.point_at(css(".plate"), 380.0, 260.0)
  tab.pointer_up()
  expect pinned_at(tab) == pin and is_pinned_at(tab, (x + 80.0, y - 40.0))

  tab.reload()
  wait(1s)
  expect tab.texts(css(".story")) == story and pinned_at(tab) == pin and tab.value("Year") == "1990"

  bed = drawn_lines(tab, "{mark("Lago Morto")} .bed")[0]
  click_sheet(tab, bed[bed.size / 2])
  expect tab.texts(css(".story h2")) == ["Lago Morto"] and pinned_at(tab) is none
}

test "the river can be pinned, even over an old lake's bed" {
  set_time_limit(3m)
  tab = open_atlas("/?year=1741&story=Eelsby")
  neck = drawn_lines(tab, "{mark("Lago Morto")} .bed")[0][0]
  click_sheet(tab, neck)
  expect is_pinned_at(tab, pixel_of(tab, neck))
  expect tab.texts(css(".now"))[0].ends_with("(under water)")
}

test "a double click on open ground still zooms, and pins the ground that was clicked" {
  set_time_limit(3m)
  tab = open_atlas("/?year=1990&story=Eelsby")
  width = tab.bounding_box(css(".map")).width
  (x, y) = pixel_of(tab, (3300.0, 880.0))
  tab.point_at(css(".plate"), x, y)
  tab.double_click(css(".plate"))
  wait(1s)
  expect tab.bounding_box(css(".map")).width > 1.5 * width
  expect is_pinned_at(tab, pixel_of(tab, (3300.0, 880.0)))
}

test "a key pins the middle of the view, wherever the arrows have taken it" {
  set_time_limit(3m)
  tab = open_atlas()
  plate = tab.bounding_box(css(".plate"))
  var pins = Set<Text?>()
  for key in ["left", "+", "up", "0"] {
    tab.press_in(css(".zoomable-frame"), key)
    wait(1s)
    tab.press("s")
    expect is_pinned_at(tab, (plate.width / 2.0, plate.height / 2.0))
    pins.add(pinned_at(tab))
  }

  expect pins.size == 3 and tab.texts(css(".position")) == ["10,500 m east, 3,000 m south"]

  // The margin round the sheet has no ground to pin.
  tab.press("escape")
  click_sheet(tab, (2100.0, -100.0))
  expect pinned_at(tab) is none
}

test "on a phone, a tap pins a spot, and a drag or a pinch doesn't" {
  set_time_limit(3m)
  tab = open_at_size("/?year=1700", 360, 740, is_touch: true)
  plate = css(".plate")
  tab.finger_down(plate, 150.0, 60.0)
  tab.finger_move(plate, 150.0, 330.0)
  tab.finger_up()
  tab.finger_down(plate, 150.0, 80.0)
  tab.finger_down(plate, 200.0, 80.0, finger: 2)
  tab.finger_move(plate, 210.0, 80.0, finger: 2)
  tab.finger_up(finger: 2)
  tab.finger_up()
  wait(1s)
  expect pinned_at(tab) is none

  tab.finger_down(plate, 100.0, 60.0)
  tab.finger_up()
  wait(1s)
  expect is_pinned_at(tab, (100.0, 60.0)) and tab.count(css(".position")) == 1
  expect not tab.overflows_horizontally(css("html"))
}

test "the opening hint and the key explain spots and scraps" {
  set_time_limit(3m)
  tab = open_atlas()
  hint = tab.texts(css(".lead + .hint"))[0]
  expect hint.contains("any other spot") and hint.contains("a scrap")

  tab.click("Key")
  expect tab.count(css(".key .pin")) == 1 and tab.count(css(".key .scrap-outline")) == 1
  expect tab.has_text(css("[role=tabpanel]"), "Pin the middle of the view")
}
