import test_tabs { BoundingBox }
import ../../tests/helpers/driving { open_atlas }
import ../../tests/helpers/reading { boxes_of }
import ../atlas { Atlas }

fn fills(drawn: BoundingBox, room: Ink, slack: F64) -> Bool {
  gaps = [
    drawn.x - room.northwest.x,
    drawn.y - room.northwest.y,
    room.southeast.x - drawn.x - drawn.width,
    room.southeast.y - drawn.y - drawn.height,
  ]

  // The browser rounds the height of a line of text.
  gaps.all(gap => -0.7 < gap < slack)
}

test "each sign and name is drawn in the room that's kept for it, and nearly fills it"
    with test_tabs {
  set_time_limit(3m)
  (tab, atlas) = (open_atlas("/?year=2000"), Atlas(1))
  (halos, names) = (boxes_of(tab, ".halo"), boxes_of(tab, ".place > text"))
  var ripples = boxes_of(tab, ".ripples")
  expect ripples.size > 10
  for index, footing in atlas.footings(2000) {
    place = atlas.places[index]
    inks = place_inks(place, footing)
    expect fills(halos[index], inks[0], 1.0) and fills(names[index], inks[1], 16.0)
    if footing is :ashore(_) { expect fills(ripples.remove(0), inks[2], 1.0) }

    range = place_range(place)
    for corner in inks.flat_map(part => [part.northwest - place.at, part.southeast - place.at]) {
      expect corner.x.abs() <= range.x and corner.y.abs() <= range.y
    }
  }

  countries = boxes_of(tab, ".country-name")
  expect countries.size == country_names().size
  for index, room in country_names() { expect fills(countries[index], room, 24.0) }
}
