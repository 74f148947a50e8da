// The oxbow lakes that cutoffs leave. Each silts up from its ends, until only a marshy bed is left.
import random
import ./geometry { Point }
import ./meander { river_width }
import ./names
import ./sheet { Year, first_year, last_year }
import ./survey { Survey }

// A lake lasts this many years for each node of its bed.
const years_per_node = 3.6

pub data Lake {
  key name: Text,
  formed: Year,
  bed: List<Point>,
  buried: List<Year?>,  // For each node, this is when the river came back and filled it with sand.
}

// The lakes that are at least partly on the sheet, from the oldest to the newest.
pub fn find_lakes(surveys: [Survey], edit rng: random.Rng) -> List<Lake> {
  var lakes = List<Lake>(), unused = names.Deck(names.lakes, edit rng)
  for year in first_year..=last_year {
    for bed in surveys[year - first_year].loops {
      if not bed.any(node => sheet.holds(node)) { continue }
      buried = burials(bed, year, surveys)
      lakes.push(Lake { name: unused.draw(), formed: year, bed, buried })
    }
  }

  lakes
}

fn burials(bed: [Point], formed: Year, surveys: [Survey]) -> List<Year?> {
  (west, east) = (bed.map(node => node.x).min() else 0.0, bed.map(node => node.x).max() else 0.0)
  var buried: List<Year?> = List.filled(bed.size, none)
  for year in formed + 1..=last_year by 2 {
    nearby = surveys[year - first_year].river().filter(node => west - 20.0 < node.x < east + 20.0)
    for i, spot in bed {
      if buried[i] is none and nearby.any(node => node.is_near(spot, river_width / 2.0)) {
        buried[i] = year
      }
    }
  }

  buried
}

// The stretches of open water in a year, each as its nodes and the water's width at them.
pub fn Lake.pools(self, year: Year) -> List<List<(Point, F64)>> {
  if year < @formed { return [] }
  age = F64(year - @formed) / (years_per_node * F64(@bed.size))
  var pools: List<List<(Point, F64)>> = [[]]
  for i, node in @bed {
    depth = 1.0 - (2.0 * F64(i) / F64(@bed.size - 1) - 1.0).abs()
    is_buried = @buried[i] is some(since) and since <= year
    if depth >= age and not is_buried {
      share = ((depth - age) / (0.02 + age)).sqrt()
      pools[pools.size - 1].push((node, river_width * min(share, 1.0)))
    } else {
      pools.push([])
    }
  }

  pools.filter(pool => pool.size >= 4)
}

pub fn Lake.has_water(self, year: Year) -> Bool { not @pools(year).is_empty() }

pub fn Lake.last_year_of_water(self) -> Year {
  var year = @formed
  while year < last_year and @has_water(year + 1) { year += 1 }

  year
}

pub fn Lake.kilometers(self) -> F64 { geometry.length(@bed) * sheet.meters_per_unit / 1000.0 }

pub fn Lake.covers(self, point: Point, year: Year) -> Bool {
  @pools(year).any(pool => meander.covers(pool.map(((node, _)) => node), point))
}

// Whether the point is inside the loop, so that the cutoff put it on the other bank.
pub fn Lake.encloses(self, point: Point) -> Bool { geometry.encloses(@bed, point) }

// The middle of the part of the loop that's on the sheet.
pub fn Lake.center(self) -> Point {
  shown = @bed.filter(node => sheet.holds(node))
  Point(shown.sum(node => node.x), shown.sum(node => node.y)) * (1.0 / F64(shown.size))
}

// The line that the name is written on. It's beside the straightest part of the deep water.
pub fn Lake.name_line(self) -> List<Point> {
  span = 10
  room = @bed.size - span
  starts = List.filled_by(room / 3, i => room / 3 + i)
  start = starts.max_by(i => straightness(@bed[i..i + span])) else panic("a loop is long enough")
  is_clockwise = geometry.area(@bed) < 0.0
  outward = if is_clockwise { -river_width } else { river_width }
  line = geometry.offset(@bed[start..start + span], _ => outward)
  if line[0].x < line[span - 1].x { line } else { line.reversed() }
}

fn straightness(line: [Point]) -> F64 {
  line[0].distance(line[line.size - 1]) / geometry.length(line)
}
