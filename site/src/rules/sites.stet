// Chooses where the farms and villages stand. It uses hindsight, and favors ground that the river
// will have something to do with.
import random
import ./geometry { Point }
import ./kinds { Kind }
import ./lake_names/shore_lines
import ./lakes { Lake }
import ./meander { plain_reach }
import ./roads { Road }
import ./sheet
import ./survey { Bank, Survey }

pub data Site { kind: Kind, at: Point }

const most_sites = 120
const village_spacing = 380.0

pub fn choose_sites(
  surveys: [Survey],
  lakes: [Lake],
  across: [Road],
  edit rng: random.Rng,
) -> List<Site> {
  plots = free_plots(surveys[0], lakes, across, edit rng)
  var ranked = plots.map(at => (changes_of_bank(surveys, at), at))
  ranked.sort_by(plot => plot.0)
  quiet_first = ranked.map(plot => plot.1)

  var sites = List.filled_by(across.size, i => crossroads(across[i], Bank.all[i % 2]))
  for lake in lakes {
    at = quiet_first.first_where(plot => suits_village(plot, lake, sites)) else continue
    sites.push(Site { kind: :village, at })
  }

  for at in reverse quiet_first {
    farm = Site { kind: :farm, at }
    if sites.size < most_sites and sites.all(other => are_apart(farm, other)) { sites.push(farm) }
  }

  sites
}

// Points of the plain that are dry at the start, and clear of roads, lakes and the lakes' names.
fn free_plots(first: Survey, lakes: [Lake], across: [Road], edit rng: random.Rng) -> List<Point> {
  taken = lakes.map(lake => lake.bed) + lakes.map(lake => shore_lines.reserved(lake))
  scattered = List.filled_by(1200, _ => {
    Point(rng.float() * sheet.width, sheet.middle + (2.0 * rng.float() - 1.0) * 0.9 * plain_reach)
  })

  scattered.filter(at => {
    sheet.holds(at, margin: 70.0)
      and not across.any(road => road.is_near(at, 44.0))
      and not geometry.is_within(at, 28.0, first.river())
      and not taken.any(line => geometry.is_within(at, 23.0, line))
  })
}

// This is an estimate, from a sample of the years.
fn changes_of_bank(surveys: [Survey], at: Point) -> Int {
  var changes = 0, bank = surveys[0].bank_at(at)
  for i in 15..surveys.size by 15 {
    before = replace(edit bank, surveys[i].bank_at(at))
    if bank != before { changes += 1 }
  }

  changes
}

fn crossroads(road: Road, side: Bank) -> Site {
  junction = road.at(roads.highway_at(side, road.meridian).y)
  Site { kind: :village, at: roads.highway_at(side, junction.x) }
}

fn suits_village(at: Point, lake: Lake, others: [Site]) -> Bool {
  lake.encloses(at)
    and not geometry.is_within(at, 40.0, lake.bed)
    and not others.any(other => other.at.is_near(at, village_spacing))
}

fn are_apart(a: Site, b: Site) -> Bool {
  spacing = a.kind.spacing + b.kind.spacing
  (a.at.x - b.at.x).abs() > spacing or (a.at.y - b.at.y).abs() > 0.7 * spacing
}
