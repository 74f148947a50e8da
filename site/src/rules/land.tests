import ./atlas { Atlas }
import ./floods
import ./land_words { area_text, entry_text }
import ./rivers { course, without_loops }

// A loop that's 100 m wide, and reaches this far south of the river, or north if it's negative.
fn narrow_loop(x: Int, depth: Int) -> List<Point> {
  course([(x, 100), (x, 100 + depth), (x + 20, 100 + depth), (x + 20, 100)])
}

test "a total counts every scrap, and the list has those of a hectare or more, largest first" {
  loops = [(100, 8), (200, 19), (300, 20), (400, 28), (500, 26), (600, 8), (700, -50)]
  land = Land(without_loops(loops.map(((x, depth)) => narrow_loop(x, depth))))
  expect land.sizable_scraps(:aldermark).map(scrap => scrap.hectares) == [1.4, 1.3, 1.0]
  expect land.hectares_stranded(:aldermark).is_near(5.45, 1e-9)
  expect land.sizable_scraps(:serrava).map(scrap => scrap.hectares) == [2.5]
  expect land.aldermark_gain(Land(without_loops([]))).is_near(2.95, 1e-9)
}

// The entry that's due, by a search of every place and every patch.
fn entry_due(atlas: Atlas, scrap: Scrap) -> Text {
  inside = atlas.places
    .filter(place => scrap.patches.any(patch => patch.holds(place.at)))
    .sorted_by(place => place.at.x)
  if (inside.filter(place => place.kind == :village) + inside).first() is some(place) {
    return "Land round {place.name}, {area_text(scrap.hectares)}"
  }

  closest = atlas.places.min_by(place => {
    scrap.patches.map(patch => patch.distance_to(place.at)).min() else panic("it has ground")
  })

  "Empty land near {closest?.name else ""}, {area_text(scrap.hectares)}"
}

test "in every year, a place is in one scrap if its story has it stranded, and otherwise in none" {
  set_time_limit(10m)
  atlas = Atlas(each(1, 25))
  for year in 1700..=2000 {
    land = Land(atlas.survey(year))
    for place in atlas.places {
      standing = place.story.standing_in(year)
      expect land.scraps.filter(scrap => scrap.holds(place.at)).map(scrap => scrap.country)
        == if standing.is_stranded() { [standing.country] } else { [] }
    }

    if year % 10 != 0 { continue }
    for scrap in land.scraps { expect entry_text(atlas, scrap) == entry_due(atlas, scrap) }
  }
}

// Each of these valleys has a scrap that's all under water.
test "each entry leads to a spot in its own scrap, which is only wet if the whole scrap is" {
  set_time_limit(10m)
  atlas = Atlas(each(2, 3))
  var wet_scraps = 0
  for year in 1720..=2000 by 20 {
    (survey, land) = (atlas.survey(year), Land(atlas.survey(year)))
    for scrap in Country.all.flat_map(country => land.sizable_scraps(country)) {
      at = atlas.spot_in(scrap, year)?.point() else panic("it has a spot")
      expect atlas.scrap_at(at, year) == scrap
      if not floods.is_under_water(at, survey, atlas.lakes, year) { continue }

      wet_scraps += 1
      middles = scrap.patches.map(patch => patch.corners()[0].toward(patch.corners()[3], 0.5))
      expect middles.all(middle => floods.is_under_water(middle, survey, atlas.lakes, year))
    }
  }

  expect wet_scraps > 0
}
