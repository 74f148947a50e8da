test "every valley has plenty to find, and no two things in it share a name" {
  set_time_limit(5m)
  atlas = Atlas(each(0, 2, 77, 4_294_967_295))
  titles = atlas.places.map(place => place.name)
    + atlas.lakes.map(lake => lake.name)
    + atlas.bridges.map(bridge => bridge.name)
  expect Set.of(titles).size == titles.size
  expect atlas.places.all(place => sheet.holds(place.at))
  expect atlas.places.count(place => place.story.changes_of_country() > 0) > 40
  expect atlas.places.any(place => place.kind == :village and place.story.years_stranded() > 0)
  expect atlas.bridges.any(bridge => bridge.underneath(2000) == :grass)
}
