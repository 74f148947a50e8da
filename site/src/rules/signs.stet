// Where a farm's or a village's sign stands in a year. The place itself never moves.
import ./drawing { rounding }
import ./floods
import ./geometry { Point, closed }
import ./lakes { Lake }
import ./meander { river_width }
import ./sheet { Year, meters_per_unit }
import ./survey { Survey }
import ./verges

// A sign that has moved is this far from any water, and no farther than `reach` from its site.
const clearance = 30.0 / meters_per_unit
pub const reach = 150.0 / meters_per_unit

// A sign that's awash is on its site too, since no ground near it will do.
pub type Footing = dry_site | ashore(Point) | awash

pub fn Footing.sign_at(self, site: Point) -> Point {
  if self is :ashore(at) { at } else { site }
}

// The step from a sign that has moved to the ripples on its site.
pub fn Footing.ripples_from_sign(self, site: Point) -> Point? {
  if self is :ashore(at) { site - at } else { none }
}

// On the sheet, within 150 m of the site, and over 30 m from the river and from each pool's shore.
spec fn is_well_ashore(at: Point, site: Point, survey: Survey, lakes: [Lake], year: Year) -> Bool {
  sheet.holds(at)
    and site.distance(at) <= 150.0 / meters_per_unit
    and not geometry.is_within(at, river_width / 2.0 + 30.0 / meters_per_unit, survey.river())
    and every lake in lakes {
      every shore in lake.shores(year) {
        not geometry.is_within(at, 30.0 / meters_per_unit, closed(shore))
      }
    }
}

// The footing of each site's sign.
pub fn footings(sites: [Point], survey: Survey, lakes: [Lake], year: Year) -> List<Footing> {
  claim result.size == sites.size

  // A sign only moves or fades while its site is under water.
  claim every i, site in sites { (result[i] == :dry_site) == not survey.is_in_river(site) }
  claim every i, site in sites {
    if result[i] is :ashore(at) { is_well_ashore(at, site, survey, lakes, year) }
  }

  // Wherever a sign stands, it's in its site's country and on its site's bank.
  claim every i, site in sites {
    survey.standing_at(result[i].sign_at(site)) == survey.standing_at(site)
  }

  // Nobody is moved out of one flood and into another.
  claim every found in result {
    if found is :ashore(at) { not floods.is_under_water(at, survey, lakes, year) }
  }

  shores = lakes.flat_map(lake => lake.shores(year))
  sites.map(site => find_footing(site, survey, shores))
}

fn find_footing(site: Point, survey: Survey, shores: [List<Point>]) -> Footing {
  claim (result == :dry_site) == not survey.is_in_river(site)
  claim if result is :ashore(at) { will_do(at, site, survey, shores) }

  if not survey.is_in_river(site) { return :dry_site }
  at = verges.ways_out(site, reach, verges_near(site, survey, shores))
      .first_where(at => will_do(at, site, survey, shores))
    else return :awash
  :ashore(at)
}

fn will_do(at: Point, site: Point, survey: Survey, shores: [List<Point>]) -> Bool {
  claim if result { not survey.is_in_river(at) }

  sheet.holds(at)
    and site.distance(at) <= reach
    and survey.standing_at(at) == survey.standing_at(site)
    and not geometry.is_within(at, river_width / 2.0 + clearance, survey.river())
    and shores.all(shore => {
      not geometry.winds_round(shore, at) and not geometry.is_within(at, clearance, closed(shore))
    })
}

// Ground that will do ends at these. It needs no line between the banks, which is in the river.
fn verges_near(site: Point, survey: Survey, shores: [List<Point>]) -> List<verges.Verge> {
  (east, south) = (sheet.width, sheet.height)
  corners = [Point(0.0, 0.0), Point(east, 0.0), Point(east, south), Point(0.0, south)]
  verges.along(survey.river(), river_width / 2.0 + clearance + rounding, site, reach)
    + shores.flat_map(shore => verges.along(closed(shore), clearance + rounding, site, reach))
    + survey.border.flat_map(ring => verges.along(closed(ring), rounding, site, reach))
    + verges.along(closed(corners), rounding, site, reach)
}
