import ../tests/helpers/plane { is_filled }
import ./atlas { Atlas }

// A place's story and its sign only count the river's floods, so they rely on this.
test "no farm's or village's site is in a lake's open water, in any year" {
  set_time_limit(10m)
  atlas = Atlas(each(1, 2, 3, 10))
  var pools_tried = 0
  for year in 1700..=2000 {
    for shore in atlas.lakes.flat_map(lake => lake.shores(year)) {
      pool = [shore.map(at => (at.x, at.y))]
      expect not atlas.places.any(place => is_filled(pool, (place.at.x, place.at.y)))
      pools_tried += 1
    }
  }

  expect atlas.places.size > 100 and pools_tried > 1000
}
