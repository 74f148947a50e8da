import ./telling

test "every valley has plenty to find, and no two things in it share a name" {
  set_time_limit(5m)
  atlas = Atlas(each(0, 2, 77, 4_294_967_295))
  titles = atlas.places.map(place => place.name)
    + atlas.lakes.map(lake => lake.name)
    + atlas.bridges.map(bridge => bridge.name)
  expect Set.of(titles).size == titles.size
  expect atlas.places.all(place => sheet.holds(place.at))
  expect atlas.places.count(place => place.story.changes_of_country() > 0) > 40
  expect atlas.places.any(place => place.kind == :village and place.story.years_stranded() > 0)
  expect atlas.bridges.any(bridge => bridge.underneath(2000) == :grass)
}

test "each passage tells of just the changes that its year's map shows" {
  set_time_limit(5m)
  atlas = Atlas(each(1, 5))
  for place in atlas.places {
    for passage in telling.passages(place, atlas.surveys, atlas.lakes)[1..] {
      (before, after) = (atlas.survey(passage.chapter.from - 1), atlas.survey(passage.chapter.from))
      (was, now) = (before.standing_at(place.at).country, after.standing_at(place.at).country)
      expect passage.text.contains("passes from {was.title} to {now.title}") == (was != now)
      expect passage.text.contains("The river creeps") == before.is_in_river(place.at)
      expect passage.text.contains("The river cuts")
        == after.loops.any(bed => geometry.winding(place.at, bed) != 0)
    }
  }
}
