import ./atlas { Atlas }
import ./land_words { area_text, entry_text }
import ./rivers { course, without_loops }

// A loop that's 100 m wide, and reaches this far south of the river, or north if it's negative.
fn narrow_loop(x: Int, depth: Int) -> List<Point> {
  course([(x, 100), (x, 100 + depth), (x + 20, 100 + depth), (x + 20, 100)])
}

test "a total counts every scrap, and the list has those of a hectare or more, largest first" {
  loops = [(100, 8), (200, 19), (300, 20), (400, 28), (500, 26), (600, 8), (700, -50)]
  land = Land(without_loops(loops.map(((x, depth)) => narrow_loop(x, depth))))
  expect land.sizable_scraps(:aldermark).map(scrap => scrap.hectares) == [1.4, 1.3, 1.0]
  expect land.hectares_stranded(:aldermark).is_near(5.45, 1e-9)
  expect land.sizable_scraps(:serrava).map(scrap => scrap.hectares) == [2.5]
  expect land.aldermark_gain(Land(without_loops([]))).is_near(2.95, 1e-9)
}

// The entry that's due, by a search of every place and every patch.
fn entry_due(atlas: Atlas, scrap: Scrap) -> Text {
  inside = atlas.places
    .filter(place => scrap.patches.any(patch => patch.holds(place.at)))
    .sorted_by(place => place.at.x)
  if (inside.filter(place => place.kind == :village) + inside).first() is some(place) {
    return "Land round {place.name}, {area_text(scrap.hectares)}"
  }

  closest = atlas.places.min_by(place => {
    scrap.patches.map(patch => patch.distance_to(place.at)).min() else panic("it has ground")
  })

  "Empty land near {closest?.name else ""}, {area_text(scrap.hectares)}"
}

test "in every year, a place is in one scrap if its story has it stranded, and otherwise in none" {
  set_time_limit(10m)
  atlas = Atlas(each(1, 25))
  for year in 1700..=2000 {
    land = Land(atlas.survey(year))
    for place in atlas.places {
      standing = place.story.standing_in(year)
      expect land.scraps.filter(scrap => scrap.holds(place.at)).map(scrap => scrap.country)
        == if standing.is_stranded() { [standing.country] } else { [] }
    }

    if year % 10 != 0 { continue }
    for scrap in land.scraps { expect entry_text(atlas, scrap) == entry_due(atlas, scrap) }
  }
}
