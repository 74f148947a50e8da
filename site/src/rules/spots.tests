import ./atlas { Atlas }
import ./rivers
import ./story { Story }
import ./telling

test "a spot is read from two whole numbers on the sheet, edges included" {
  expect Spot.parse("1200,4050") == Spot { east: 1200, south: 4050 }
  expect Spot.parse("0,0") == Spot { east: 0, south: 0 }
  expect Spot.parse("21000,6000") == Spot { east: 21_000, south: 6000 }
  for text in [
    "21001,100", "100,6001", "-1,100", "12.5,100", "100", "", ",", "1,2,3", "1, 2", "1e3,2",
  ] {
    expect Spot.parse(text) is none
  }

  expect Spot.parse("99999999999999999999,1") is none
}

test "a point is pinned to the nearest meter" {
  expect Spot.nearest(Point(240.09, 809.91)) == Spot { east: 1200, south: 4050 }
  expect Spot.nearest(Point(240.11, 809.89)) == Spot { east: 1201, south: 4049 }
  expect Spot.nearest(Point(-0.09, 1200.09)) == Spot { east: 0, south: 6000 }
  expect Spot.nearest(Point(-0.11, 600.0)) is none and Spot.nearest(Point(9.0, 1200.11)) is none
}

test "every spot comes back from its point, and from its address" (spot: Spot) {
  expect Spot.nearest(spot.point()) == spot and Spot.parse("{spot.east},{spot.south}") == spot
}

fn told(atlas: Atlas, spot: Spot) -> List<Text> {
  telling.passages(atlas.locality(spot), atlas.surveys, atlas.lakes).map(passage => {
    chapter = passage.chapter
    "{chapter.from}–{chapter.until} {telling.standing_text(chapter.state)}: {passage.text}"
  })
}

test "a spot's story has a farm's chapters, causes and floods, but no anecdotes or rebuilding" {
  set_time_limit(5m)
  (atlas, spot) = (Atlas(1), Spot { east: 1200, south: 4050 })
  expect telling.summary(atlas.locality(spot))
    == "In three centuries, this spot changes country once and is stranded for 107 years."
  expect told(atlas, spot) == [
    "1700–1740 Aldermark, on the north bank: The treaty draws the border down the middle of the "
      + "Wend, and gives the spot to Aldermark.",
    "1741–1847 Aldermark, stranded on the south bank: The river cuts through the neck of its "
      + "loop, and the old bed becomes Monk’s Pool. A jump moves no border, so the spot changes "
      + "banks and keeps its country.",
    "1848–1925 Aldermark, on the north bank: The river creeps across the spot, but this stretch "
      + "is no longer the border, so it stays in Aldermark. Under water in 1840–1856.",
    "1926–2000 Serrava, on the south bank: The river creeps across the spot, and the border with "
      + "it, so it passes from Aldermark to Serrava. Under water in 1917–1937.",
  ]
}

test "the river and then a lake make one flood" {
  set_time_limit(5m)
  (atlas, spot) = (Atlas(1), Spot { east: 1600, south: 3800 })
  expect atlas.survey(1877).is_in_river(spot.point())
  expect not atlas.survey(1878).is_in_river(spot.point())

  [_, stranded, home] = told(atlas, spot) else panic("there are three chapters")
  expect stranded.starts_with("1741–1877 Aldermark, stranded")
  expect home.starts_with("1878–2000 Aldermark, on the north bank")
  expect home.ends_with(" Under water in 1873–1892. It’s under water from 1992 on.")

  locality = atlas.locality(spot)
  written = telling.passages(locality, atlas.surveys, atlas.lakes)
  expect telling.year_line(locality, written, 1885)
    == "1885: Aldermark, on the north bank (under water)"
  expect telling.year_line(locality, written, 1893) == "1893: Aldermark, on the north bank"
}

test "a spot that starts in the river has that flood told with the treaty" {
  (surveys, at) = (rivers.creeping(), Point(500.0, 105.0))
  [first, second] = telling.passages(:spot(at, Story(surveys, at)), surveys, [])
    else panic("there are two chapters")
  expect first.text.ends_with("gives the spot to Serrava. Under water in 1700–1715.")
  expect second.text.ends_with("from Serrava to Aldermark.")
}
