import ./atlas { Atlas }
import ./frontier { Frontier }
import ./rivers

fn river_through(corners: [(Int, Int)]) -> Survey { Survey(Frontier(rivers.course(corners))) }

// In the year of its cutoff, this lake is 22 wide in the middle.
fn lake_along(y: F64) -> Lake {
  bed = List.filled_by(41, i => Point(300.0 + F64(i) * 10.0, y))
  Lake { name: "Long Water", formed: 1800, bed, buried: List.filled(41, none) }
}

fn footing(site: Point, survey: Survey, lakes: [Lake], year: Year) -> Footing {
  footings([site], survey, lakes, year)[0]
}

fn stands_at(found: Footing, x: F64, y: F64) -> Bool {
  found is :ashore(at) and at.is_near(Point(x, y), 0.03)
}

test "a sign goes to the nearer bank, but only from a site that's in the river" {
  river = rivers.straight(100.0)
  expect stands_at(footing(Point(500.0, 101.0), river, [], 1800), 500.0, 117.0)
  expect stands_at(footing(Point(500.0, 89.0), river, [], 1800), 500.0, 83.0)
  expect footing(Point(500.0, 88.9), river, [], 1800) == :dry_site
  expect footing(Point(500.0, 100.0), river, [], 1800) is :ashore(at)
    and (at.y - 100.0).abs().is_near(17.0, 0.03)
}

test "a sign keeps away from a lake's open water, but not from its dry bed" {
  (site, river) = (Point(500.0, 105.0), rivers.straight(100.0))
  lakes = [lake_along(each(117.0, 130.0))]
  expect stands_at(footing(site, river, lakes, 1800), 500.0, 83.0)
  expect stands_at(footing(site, river, lakes, each(1799, 2000)), 500.0, 117.0)
}

test "a sign stays on the sheet" {
  expect stands_at(footing(Point(500.0, 8.0), rivers.straight(10.0), [], 1800), 500.0, 27.0)

  // Straight across the river is off the sheet, so the nearest ground is along the edge.
  slanting = river_through([(0, -375), (1000, 375)])
  expect stands_at(footing(Point(510.0, 1.0), slanting, [], 1800), 528.39, 0.02)
}

test "a sign goes up to 150 m, and is awash if that's not far enough" {
  hairpin = river_through([(0, 100), (900, 100), (900, 130), (0, 130)])
  lakes = [lake_along(80.0)]
  expect stands_at(footing(Point(500.0, 119.0), hairpin, lakes, 1800), 500.0, 147.0)

  narrower = river_through([(0, 100), (900, 100), (900, 120), (0, 120)])
  expect stands_at(footing(Point(500.0, 107.1), narrower, lakes, 1800), 500.0, 137.0)
  expect footing(Point(500.0, 106.9), narrower, lakes, 1800) == :awash
}

// The model works in meters from the ticket's words, and tries the ground point by point.
fn meters_to(line: [Point], at: Point) -> F64 {
  var least = 1000.0
  for i in 1..line.size {
    if (line[i].x - at.x).abs() > 200.0 { continue }
    least = min(least, 5.0 * geometry.distance_to_segment(at, line[i - 1], line[i]))
  }

  least
}

fn meters_from_water(at: Point, river: [Point], pools: [List<Point>]) -> F64 {
  var least = meters_to(river, at) - 55.0
  for pool in pools {
    least =
      min(least, if geometry.encloses(pool, at) { 0.0 } else { meters_to(pool + [pool[0]], at) })
  }

  least
}

fn expect_nearest_ground(site: Point, sign: Point, river: [Point], pools: [List<Point>]) {
  meters = 5.0 * site.distance(sign)
  expect meters <= 150.0 and meters_from_water(sign, river, pools) >= 30.0

  // A point that's short of room rules out the ground round it, by as much as it's short.
  for degrees in 0..360 by 4 {
    heading = Point(F64(degrees).to_radians().cos(), F64(degrees).to_radians().sin())
    var out = 0.0
    while out < meters - 1.0 {
      short = 30.0 - meters_from_water(site + heading * (out / 5.0), river, pools)
      expect short > -0.2
      out += max(short, 1.0)
    }
  }
}

test "each flooded place's sign is on the nearest ground that will do" {
  set_time_limit(10m)
  atlas = Atlas(each(1, 23))
  var moved = 0
  for year in 1700..=2000 by 10 {
    (survey, pools) = (atlas.survey(year), atlas.lakes.flat_map(lake => lake.shores(year)))
    for index, found in atlas.footings(year) {
      place = atlas.places[index]
      expect (found is :ashore(_)) == (meters_to(survey.river(), place.at) <= 55.0)
      :ashore(sign) = found else continue
      near = pools.filter(pool => meters_to(pool, place.at) < 300.0)
      expect_nearest_ground(place.at, sign, survey.river(), near)
      moved += 1
    }
  }

  expect moved > 300
}

test "a lake turns a real farm's sign aside" {
  set_time_limit(3m)
  atlas = Atlas(23)
  site = atlas.location(atlas.find("Hazel Farm") else panic("it's in this valley"))
  expect footing(site, atlas.survey(1950), atlas.lakes, 1950)
    != footing(site, atlas.survey(1950), [], 1950)
}
