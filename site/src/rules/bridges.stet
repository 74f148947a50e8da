// Bridges, which are built where a road meets the river and are left behind when it moves.
import math { pi }
import random
import ./geometry { Point }
import ./lakes { Lake }
import ./names
import ./roads { Crossing, Road }
import ./runs { runs_of, spans }
import ./sheet { Year, first_year, last_year }
import ./spells { Cover, Spell }
import ./survey { Survey }

const road_count = 6

// A bridge and its ramps reach this far each way from its middle.
const reach = 20.0
const arch_spacing = 14.0

// The masons choose well, and only build where the river will stay for this long.
const least_service = 18

pub data Bridge { key name: Text, at: Point, heading: Point, built: Year, spells: List<Spell> }

// Where and when a bridge is to be built.
data Foundation { at: Point, heading: Point, built: Year }

// Whether the bridge's story has each year since it was built, as that year's map shows it.
pub spec fn spans_what_is_mapped(bridge: Bridge, surveys: [Survey], lakes: [Lake]) -> Bool {
  opaque
  spans(bridge.spells, bridge.built) and every spell in bridge.spells {
    every year in spell.from..=spell.until {
      surveys.get(year - first_year) is some(survey)
        and is_under(spell.state, arches(bridge.at, bridge.heading), survey, lakes, year)
    }
  }
}

// A bridge is dry only if neither the river nor any lake is under it.
spec fn is_under(cover: Cover, span: [Point], survey: Survey, lakes: [Lake], year: Year) -> Bool {
  has_river = any arch in span { survey.is_in_river(arch) }
  has_lake = any lake in lakes { lake.lies_under(span, year) }
  match cover {
    :river => has_river
    :lake => has_lake and not has_river
    :grass => not has_lake and not has_river
  }
}

// The middles of a bridge's three arches.
fn arches(at: Point, heading: Point) -> List<Point> {
  step = heading * (arch_spacing / heading.length())
  [at - step, at, at + step]
}

// This is none before the bridge is built.
pub fn Bridge.underneath(self, year: Year) -> Cover? {
  claim if spans(@spells, @built) {
    (result is none) == (year < @built) and every spell in @spells {
      if spell.covers(year) { result == spell.state }
    }
  }

  @spells.first_where(spell => spell.covers(year))?.state
}

pub fn Bridge.years_of_use(self) -> Int {
  @spells.filter(spell => spell.state == :river).sum(spell => spell.length())
}

// Whether a loop that was cut off in this very year is under the bridge.
pub fn Bridge.is_over_new_lake(self, lakes: [Lake], year: Year) -> Bool {
  lakes.any(lake => lake.formed == year and lake.lies_under(arches(@at, @heading), year))
}

// Lays a road across each part of the valley, on the line that has had the most bridges.
pub fn lay_roads(surveys: [Survey], edit rng: random.Rng) -> List<Road> {
  List.filled_by(road_count, part => {
    lines = List.filled_by(4, _ => Road {
      meridian: (F64(part) + 0.25 + 0.5 * rng.float()) * sheet.width / F64(road_count),
      phase: 2.0 * pi * rng.float(),
    })

    lines.max_by(road => min(find_foundations(road, surveys).size, 3)) else panic("there are lines")
  })
}

pub fn build_bridges(
  roads: [Road],
  surveys: [Survey],
  lakes: [Lake],
  edit rng: random.Rng,
) -> List<Bridge> {
  claim every bridge in result { spans_what_is_mapped(bridge, surveys, lakes) }

  var bridges = List<Bridge>(), unused = names.Deck(names.bridges, edit rng)
  for road in roads {
    for foundation in find_foundations(road, surveys) {
      bridges.push(build(unused.draw(), foundation, surveys, lakes))
    }
  }

  bridges
}

// A road gets a new bridge once the river has left all of its old ones.
fn find_foundations(road: Road, surveys: [Survey]) -> List<Foundation> {
  crossings = surveys.map(survey => road.crossings(survey.river()))
  var foundations = List<Foundation>()
  for year in first_year..last_year - least_service {
    coming = crossings[year - first_year..][..least_service]
    if foundations.any(foundation => has_crossing_near(coming[0], foundation.at, 2.5 * reach)) {
      continue
    }

    for crossing in coming[0] {
      if crossing.is_square and coming.all(later => has_crossing_near(later, crossing.at, reach)) {
        foundations.push(Foundation {
          at: crossing.at,
          heading: road.heading(crossing.at.y),
          built: year,
        })

        break
      }
    }
  }

  foundations
}

fn has_crossing_near(crossings: [Crossing], point: Point, distance: F64) -> Bool {
  crossings.any(crossing => crossing.at.is_near(point, distance))
}

fn build(name: Text, foundation: Foundation, surveys: [Survey], lakes: [Lake]) -> Bridge {
  require surveys.size == sheet.year_count
  claim spans_what_is_mapped(result, surveys, lakes)

  Foundation { at, heading, built } = foundation
  nearby = lakes.filter(lake => lake.is_beside(arches(at, heading)))
  covers = List.filled_by(last_year - built + 1, age => {
    what_is_under(foundation, surveys[built + age - first_year], nearby, built + age)
  })

  Bridge { name, at, heading, built, spells: runs_of(covers, built) }
}

fn what_is_under(foundation: Foundation, survey: Survey, lakes: [Lake], year: Year) -> Cover {
  claim is_under(result, arches(foundation.at, foundation.heading), survey, lakes, year)

  span = arches(foundation.at, foundation.heading)
  if span.any(arch => survey.is_in_river(arch)) { return :river }
  if lakes.any(lake => lake.lies_under(span, year)) { :lake } else { :grass }
}

// A ferry works wherever a road meets the river without a bridge.
pub fn ferries(roads: [Road], bridges: [Bridge], river: [Point], year: Year) -> List<Point> {
  standing = bridges.filter(bridge => bridge.built <= year).map(bridge => bridge.at)
  roads
    .flat_map(road => road.crossings(river).map(crossing => crossing.at))
    .filter(at => not standing.any(bridge => bridge.is_near(at, reach + 5.0)))
}
