// The year's lists, the list of cutoffs and the index.
import test_tabs { BrowserTab, css, role, wait }
import ./helpers/driving { mark, open_atlas }
import ./helpers/reading { is_in_view, names_of }

with test_tabs

test "the year's lists name just what's on the map" {
  set_time_limit(5m)
  tab = open_atlas()
  for year in ["1700", "1850", "2000"] {
    tab.type("Year", year)
    for (list, drawn) in [
      ("section.aldermark", ".map .stranded.aldermark > text"),
      ("section.serrava", ".map .stranded.serrava > text"),
      ("section.lakes", ".map .lake-name"),
    ] {
      expect tab.texts(css("{list} li")) == tab.texts(css(drawn))
      expect tab.texts(css("{list} .count")) == ["{tab.count(css(drawn))}"]
      expect (tab.count(css(drawn)) == 0) == (year == "1700")
    }

    dry = tab.texts(css(".dry-bridges li"))
    expect dry.size == tab.count(css(".map .bridge .note"))
    expect dry.all(name => tab.count(css("{mark(name)} .note")) == 1)
  }
}

fn cutoff_entry(tab: BrowserTab, title: Text) -> List<Text> {
  index = tab.texts(css(".chronicle strong")).find(title) else panic("it's listed")
  tab.texts(css(".chronicle > :nth-child({index + 1}) button > *"))
}

test "each cutoff is listed with the places that it jumps past, and marked if it's still to come" {
  set_time_limit(3m)
  tab = open_atlas("/?valley=1&year=1900")
  tab.click("Cutoffs")
  titles = tab.texts(css(".chronicle strong"))
  expect titles.size == 22 and titles[13] == "1923 Widow’s Elbow"
  expect tab.texts(css(".chronicle .to-come strong")) == titles[13..]

  for (title, words) in [
    ("1741 Lago Morto", "The river jumps past Eelsby, Bramble Garth, Ash Croft and Birch Farm."),
    ("1944 Yoke Lake", "The river jumps past Vetch Farm."),
  ] {
    expect cutoff_entry(tab, title) == [title, words]
  }

  expect cutoff_entry(tab, "1741 Monk’s Pool") == ["1741 Monk’s Pool"]
}

test "a cutoff in the list opens the map at its year and its place" {
  set_time_limit(3m)
  tab = open_atlas()
  tab.set_reduced_motion(true)
  tab.click("Cutoffs")
  entry = tab.texts(css(".chronicle strong"))[2]
  tab.click(css(".chronicle > :nth-child(3) button"))
  name = tab.texts(css(".story h2"))[0]
  expect entry == "{tab.value("Year")} {name}" and is_in_view(tab, name)
  tab.click("A year earlier")
  expect tab.count(css(mark(name))) == 0
}

test "the index opens in order of name, can be sorted, and takes a straight apostrophe" {
  set_time_limit(3m)
  tab = open_atlas("/?valley=1&year=2000")
  tab.click(role(:button, "Index"))
  names = css("td button.link")
  expect tab.texts(names)[..3] == ["Alder Holm", "Ash Croft", "Ash Garth"]

  for _ in 0..2 { tab.click(css("th button", text: "Years stranded")) }

  expect tab.texts(names)[..5] == ["Eelsby", "Bramble Garth", "Ash Croft", "Birch Farm", "Ca’ Oca"]
  expect tab.texts(css("tbody td:last-child"))[..5] == ["260", "260", "260", "260", "209"]

  tab.type("Find a place", "Ca' Alta")
  wait(1s)
  expect tab.texts(names) == ["Ca’ Alta"]
}

test "the index agrees with a place's story and its sign, and leads to them" {
  set_time_limit(3m)
  tab = open_atlas()
  tab.set_reduced_motion(true)
  name = tab.texts(css("section.serrava li"))[0]
  tab.click(role(:button, "Index"))
  tab.type("Find a place", "no such farm")
  wait(1s)
  expect tab.count(css("td button.link")) == 0

  tab.type("Find a place", name)
  wait(1s)
  [found, kind, country, changes, stranded] =
    tab.texts(css("tbody td")) else panic("one row is found")
  expect (found, country) == (name, "Serrava")

  tab.click(css("td button.link"))
  expect tab.count(css("dialog")) == 0 and is_in_view(tab, name)
  expect tab.is_focused(css(".story h2"))
  expect tab.has_text(css(".summary"), "this {kind} ")
  expect tab.has_text(css(".summary"), "stranded for {stranded} years")
  is_southern = tab.texts(css(".period strong")).map(title => title.starts_with("Serrava"))
  turns = List.filled_by(is_southern.size - 1, i => is_southern[i] != is_southern[i + 1])
  expect changes == "{turns.count(is_turn => is_turn)}"
}

test "a bridge that's never dry can be opened by keyboard" {
  set_time_limit(3m)
  tab = open_atlas("/?year=2000")
  tab.press_in(css(".panel button", text: "Bishop’s Bridge"), "enter")
  expect tab.texts(css(".story h2")) == ["Bishop’s Bridge"]
  expect not tab.texts(css(".period strong")).has("A dry bridge")
}

test "whatever can be tapped on the map has a button in the panel's lists or the index" {
  set_time_limit(10m)
  tab = open_atlas("/?year={each(1700, 2000)}")
  tappable = names_of(tab, "[role=button]")
  expect tappable.size > 120

  var listed = tab.texts(css(".names button"))
  tab.click("Cutoffs")
  listed += tab.texts(css(".chronicle button strong")).map(entry => "{entry.cut(' ').1 else ""}")

  tab.click(role(:button, "Index"))
  for name in tappable.filter(name => not listed.has(name)) {
    tab.type("Find a place", name)
    wait(1s)
    expect tab.texts(css("td button")).has(name)
  }
}
