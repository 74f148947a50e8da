import ./atlas { Atlas }
import ./frontier { Frontier }
import ./rivers

fn river_through(corners: [(Int, Int)]) -> Survey { Survey(Frontier(rivers.course(corners))) }

fn lake_along(y: F64) -> Lake { rivers.long_water(Point(300.0, y), 400) }

fn footing(site: Point, survey: Survey, lakes: [Lake], year: Year) -> Footing {
  footings([site], survey, lakes, year)[0]
}

fn stands_at(found: Footing, x: F64, y: F64) -> Bool {
  found is :ashore(at) and at.is_near(Point(x, y), 0.03)
}

test "a sign goes to the nearer bank, but only from a site that's in the river" {
  river = rivers.straight(100.0)
  expect stands_at(footing(Point(500.0, 101.0), river, [], 1800), 500.0, 117.0)
  expect stands_at(footing(Point(500.0, 89.0), river, [], 1800), 500.0, 83.0)
  expect footing(Point(500.0, 88.9), river, [], 1800) == :dry_site
  expect footing(Point(500.0, 100.0), river, [], 1800) is :ashore(at)
    and (at.y - 100.0).abs().is_near(17.0, 0.03)
}

test "a sign keeps away from a lake's open water, but not from its dry bed" {
  (site, river) = (Point(500.0, 105.0), rivers.straight(100.0))
  expect stands_at(footing(site, river, [lake_along(117.0)], 1800), 500.0, 134.0)
  expect stands_at(footing(site, river, [lake_along(117.0)], each(1799, 2000)), 500.0, 117.0)
}

test "a sign never crosses the river, even if its own bank has no room" {
  expect footing(Point(500.0, 105.0), rivers.straight(100.0), [lake_along(130.0)], 1800) == :awash
}

test "a sign keeps to its own country, where its bank has two" {
  // Aldermark has the ground in this loop, on the south bank. Its west side slants to the east.
  survey = rivers.without_loops([rivers.course([(400, 100), (600, 300), (700, 300), (700, 100)])])
  expect stands_at(footing(Point(420.0, 105.0), survey, [], 1800), 420.0, 117.0)
  expect stands_at(footing(Point(410.0, 105.0), survey, [], 1800), 417.05, 117.02)
  expect stands_at(footing(Point(404.0, 105.0), survey, [], 1800), 404.0, 117.0)
}

test "a sign stays on the sheet" {
  expect footing(Point(500.0, 8.0), rivers.straight(10.0), [], 1800) == :awash

  // Straight across the river is off the sheet, so the nearest ground is along the edge.
  slanting = river_through([(0, -375), (1000, 375)])
  expect stands_at(footing(Point(510.0, 1.0), slanting, [], 1800), 528.39, 0.02)
}

test "a sign goes up to 150 m, and is awash if that's not far enough" {
  (river, lakes) = (rivers.straight(100.0), [lake_along(118.0)])
  expect stands_at(footing(Point(500.0, 105.1), river, lakes, 1800), 500.0, 135.0)
  expect footing(Point(500.0, 104.9), river, lakes, 1800) == :awash
}

// The model works in meters from README.md's rule for a flooded sign, and tries the ground point by
// point.
fn meters_to(line: [Point], at: Point) -> F64 {
  var least = 1000.0
  for i in 1..line.size {
    if (line[i].x - at.x).abs() > 200.0 { continue }
    least = min(least, 5.0 * geometry.distance_to_segment(at, line[i - 1], line[i]))
  }

  least
}

fn meters_from_water(at: Point, river: [Point], pools: [List<Point>]) -> F64 {
  var least = meters_to(river, at) - 55.0
  for pool in pools {
    least =
      min(least, if geometry.encloses(pool, at) { 0.0 } else { meters_to(pool + [pool[0]], at) })
  }

  least
}

fn expect_no_ground_within(meters: F64, site: Point, survey: Survey, pools: [List<Point>]) {
  standing = survey.standing_at(site)

  // A point that's short of room rules out the ground round it, by as much as it's short.
  for degrees in 0..360 by 4 {
    heading = Point(F64(degrees).to_radians().cos(), F64(degrees).to_radians().sin())
    var out = 0.0
    while out < meters - 1.0 {
      at = site + heading * (out / 5.0)
      short = 30.0 - meters_from_water(at, survey.river(), pools)
      expect short > -0.2 or survey.standing_at(at) != standing
      out += max(short, 1.0)
    }
  }
}

// Returns the footings of the places that are under water.
fn expect_nearest_ground(atlas: Atlas, year: Year) -> List<Footing> {
  (survey, pools) = (atlas.survey(year), atlas.lakes.flat_map(lake => lake.shores(year)))
  found = atlas.footings(year)
  for index, place in atlas.places {
    expect (found[index] != :dry_site) == (meters_to(survey.river(), place.at) <= 55.0)
    if found[index] == :dry_site { continue }
    near = pools.filter(pool => meters_to(pool, place.at) < 300.0)
    if found[index] is :ashore(sign) {
      meters = 5.0 * place.at.distance(sign)
      expect meters <= 150.0 and meters_from_water(sign, survey.river(), near) >= 30.0
      expect survey.standing_at(sign) == place.story.standing_in(year)
      expect_no_ground_within(meters, place.at, survey, near)
    } else {
      expect_no_ground_within(150.0, place.at, survey, near)
    }
  }

  found.filter(one => one != :dry_site)
}

test "each flooded place's sign is on the nearest ground that will do" {
  set_time_limit(10m)
  atlas = Atlas(each(1, 2, 23))
  var moved = 0
  for year in 1700..=2000 by 10 {
    moved += expect_nearest_ground(atlas, year).count(found => found is :ashore(_))
  }

  expect moved > 300
}

test "a real farm's sign is only left awash when no ground will do" {
  set_time_limit(3m)
  expect expect_nearest_ground(Atlas(3), 1774).has(:awash)
}

test "a lake turns a real farm's sign aside" {
  set_time_limit(3m)
  atlas = Atlas(23)
  site = atlas.places.first_where(place => place.name == "Hazel Farm")?.at else panic("it's there")
  expect footing(site, atlas.survey(1950), atlas.lakes, 1950)
    != footing(site, atlas.survey(1950), [], 1950)
}
