// Bridges, which are built where a road meets the river and are left behind when it moves.
import math { pi }
import random
import ./geometry { Point }
import ./lakes { Lake }
import ./names
import ./roads { Crossing, Road }
import ./sheet { Year, first_year, last_year }
import ./survey { Survey }

const road_count = 6

// A bridge and its ramps reach this far each way from its middle.
const reach = 20.0
const arch_spacing = 14.0

// The masons choose well, and only build where the river will stay for this long.
const least_service = 18

pub type Underneath = river | lake | grass

pub data Spell { from: Year, until: Year, underneath: Underneath }

pub data Bridge { key name: Text, at: Point, heading: Point, built: Year, spells: List<Spell> }

data Site { at: Point, heading: Point, built: Year }

// This is none before the bridge is built.
pub fn Bridge.underneath(self, year: Year) -> Underneath? {
  @spells.last_where(spell => spell.from <= year)?.underneath
}

pub fn Bridge.years_of_use(self) -> Int {
  @spells.filter(spell => spell.underneath == :river).sum(spell => spell.until - spell.from + 1)
}

// Lays a road across each part of the valley, on the line that has had the most bridges.
pub fn lay_roads(surveys: [Survey], edit rng: random.Rng) -> List<Road> {
  List.filled_by(road_count, part => {
    lines = List.filled_by(4, _ => Road {
      meridian: (F64(part) + 0.25 + 0.5 * rng.float()) * sheet.width / F64(road_count),
      phase: 2.0 * pi * rng.float(),
    })

    lines.max_by(road => min(find_sites(road, surveys).size, 3)) else panic("there are lines")
  })
}

pub fn build_bridges(
  roads: [Road],
  surveys: [Survey],
  lakes: [Lake],
  edit rng: random.Rng,
) -> List<Bridge> {
  var bridges = List<Bridge>(), unused = names.Deck(names.bridges, edit rng)
  for road in roads {
    for site in find_sites(road, surveys) {
      bridges.push(Bridge {
        name: unused.draw(),
        at: site.at,
        heading: site.heading,
        built: site.built,
        spells: spells_at(site, surveys, lakes),
      })
    }
  }

  bridges
}

// A road gets a new bridge once the river has left all of its old ones.
fn find_sites(road: Road, surveys: [Survey]) -> List<Site> {
  crossings = surveys.map(survey => road.crossings(survey.river()))
  var sites = List<Site>()
  for year in first_year..last_year - least_service {
    coming = crossings[year - first_year..][..least_service]
    if sites.any(site => has_crossing_near(coming[0], site.at, 2.5 * reach)) { continue }
    for crossing in coming[0] {
      if crossing.is_square and coming.all(later => has_crossing_near(later, crossing.at, reach)) {
        sites.push(Site { at: crossing.at, heading: road.heading(crossing.at.y), built: year })
        break
      }
    }
  }

  sites
}

fn has_crossing_near(crossings: [Crossing], point: Point, distance: F64) -> Bool {
  crossings.any(crossing => crossing.at.is_near(point, distance))
}

fn spells_at(site: Site, surveys: [Survey], lakes: [Lake]) -> List<Spell> {
  nearby = lakes.filter(lake => geometry.is_within(site.at, 2.0 * reach, lake.bed))
  var spells = List<Spell>()
  for year in site.built..=last_year {
    underneath = what_is_under(site, surveys[year - first_year], nearby, year)
    if spells.last()?.underneath == underneath {
      spells[spells.size - 1].until = year
    } else {
      spells.push(Spell { from: year, until: year, underneath })
    }
  }

  spells
}

fn what_is_under(site: Site, survey: Survey, lakes: [Lake], year: Year) -> Underneath {
  step = site.heading * (arch_spacing / site.heading.length())
  arches = [site.at - step, site.at, site.at + step]
  if arches.any(arch => survey.is_in_river(arch)) { return :river }
  if arches.any(arch => lakes.any(lake => lake.covers(arch, year))) { :lake } else { :grass }
}

// A ferry works wherever a road meets the river without a bridge.
pub fn ferries(roads: [Road], bridges: [Bridge], river: [Point], year: Year) -> List<Point> {
  standing = bridges.filter(bridge => bridge.built <= year).map(bridge => bridge.at)
  roads
    .flat_map(road => road.crossings(river).map(crossing => crossing.at))
    .filter(at => not standing.any(bridge => bridge.is_near(at, reach + 5.0)))
}
