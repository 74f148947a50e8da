// The oxbow lakes that cutoffs leave. Each silts up from its ends, until only a marshy bed is left.
import random
import ./geometry { Point }
import ./meander { river_width }
import ./names
import ./runs { runs_of, spans }
import ./sheet { Year, first_year, last_year }
import ./spells { Cover, Spell }
import ./survey { Survey }

// A lake lasts this many years for each node of its bed.
const years_per_node = 3.6

pub data Lake {
  key name: Text,
  formed: Year,
  bed: List<Point>,
  // For each node, this is when the river came back and filled its water with sand.
  buried: List<Year?>,
} where formed > first_year and buried.size == bed.size

fn is_shown(bed: [Point]) -> Bool { bed.any(node => sheet.holds(node)) }

// Whether each year's new lakes are just the loops that the river left in it, at least partly on
// the sheet.
pub spec fn are_the_loops(lakes: [Lake], surveys: [Survey]) -> Bool {
  opaque
  surveys.size == sheet.year_count and every year in first_year + 1..=last_year {
    identical(beds_of(lakes, year), surveys[year - first_year].loops.filter(bed => is_shown(bed)))
  }
}

spec fn beds_of(lakes: [Lake], year: Int) -> [List<Point>] {
  lakes.filter(lake => lake.formed == year).map(lake => lake.bed)
}

// The lakes, from the oldest to the newest.
pub fn find_lakes(surveys: [Survey], edit rng: random.Rng) -> List<Lake> {
  require surveys.size == sheet.year_count
  claim are_the_loops(result, surveys)

  var lakes = List<Lake>(), unused = names.Deck(names.lakes, edit rng)
  for year in first_year + 1..last_year + 1 {
    invariant every lake in lakes { lake.formed < year }
    invariant every past in first_year + 1..year {
      identical(beds_of(lakes, past), surveys[past - first_year].loops.filter(bed => is_shown(bed)))
    }

    lakes += formed_in(year, surveys, edit unused)
  }

  lakes
}

fn formed_in(year: Year, surveys: [Survey], edit unused: names.Deck) -> List<Lake> {
  require year - first_year < surveys.size
  claim every lake in result { lake.formed == year }
  claim identical(
    result.map(lake => lake.bed),
    surveys[year - first_year].loops.filter(bed => is_shown(bed)),
  )

  var lakes = List<Lake>()
  for bed in surveys[year - first_year].loops.filter(bed => is_shown(bed)) {
    lakes.push(Lake { name: unused.draw(), formed: year, bed, buried: burials(bed, year, surveys) })
  }

  lakes
}

fn burials(bed: [Point], formed: Year, surveys: [Survey]) -> List<Year?> {
  (west, east) = (bed.map(node => node.x).min() else 0.0, bed.map(node => node.x).max() else 0.0)
  var buried: List<Year?> = List.filled(bed.size, none)
  for year in formed + 1..=last_year {
    silt = silt_after(year - formed, bed.size)
    if silt > 1.0 { break }
    nearby =
      stretch_between(surveys[year - first_year].river(), west - river_width, east + river_width)
    for i, node in bed {
      is_open = buried[i] is none and depth_at(i, bed.size) >= silt
      if is_open and meander.covers(nearby, node) { buried[i] = year }
    }
  }

  buried
}

// The river from where it first passes `west` to where it last passes `east`.
fn stretch_between(river: [Point], west: F64, east: F64) -> [Point] {
  first = river.find_where(node => node.x >= west) else river.size
  last = river.find_last_where(node => node.x <= east) else -1
  river[max(first - 1, 0)..min(last + 2, river.size)]
}

// A new lake's depth rises from 0 at its ends to 1 in its middle, and its silt rises with its age.
fn depth_at(node: Int, node_count: Int) -> F64 {
  1.0 - (2.0 * F64(node) / F64(node_count - 1) - 1.0).abs()
}

fn silt_after(years: Int, node_count: Int) -> F64 {
  F64(years) / (years_per_node * F64(node_count))
}

// The stretches of open water that reach the sheet in a year, each as its nodes and the water's
// width at them.
pub fn Lake.pools(self, year: Year) -> List<List<(Point, F64)>> {
  // A reader can find each of them on the map.
  claim every pool in result {
    any water in pool { sheet.holds(water.0) }
  }

  if year < @formed { return [] }
  silt = silt_after(year - @formed, @bed.size)
  if silt > 1.0 { return [] }
  var pools: List<List<(Point, F64)>> = [[]]
  for i, node in @bed {
    depth = depth_at(i, @bed.size)
    is_buried = @buried[i] is some(since) and since <= year
    if depth >= silt and not is_buried {
      share = ((depth - silt) / (0.02 + silt)).sqrt()
      pools[pools.size - 1].push((node, river_width * min(share, 1.0)))
    } else {
      pools.push([])
    }
  }

  pools.filter(pool => pool.size >= 4 and pool.any(((node, _)) => sheet.holds(node)))
}

pub fn Lake.has_water(self, year: Year) -> Bool { not @pools(year).is_empty() }

// The outline of each pool, as the map draws it.
pub fn Lake.shores(self, year: Year) -> List<List<Point>> {
  claim result.is_empty() == not @has_water(year)

  @pools(year).map(pool => shore(pool))
}

// A pool narrows to a blunt point at each end.
fn shore(pool: [(Point, F64)]) -> List<Point> {
  middle = pool.map(((node, _)) => node)
  reaches = List.filled_by(pool.size, i => {
    from_end = min(i, pool.size - 1 - i)
    min(pool[i].1 / 2.0, 1.5 + 5.5 * F64(from_end).sqrt())
  })

  geometry.offset(middle, i => reaches[i]) + geometry.offset(middle, i => -reaches[i]).reversed()
}

// The lake's story, which starts in its last year as the river.
pub fn Lake.spells(self) -> List<Spell> {
  claim spans(result, @formed - 1)

  // It's told as a lake in just the years in which the map has water to draw.
  claim every spell in result {
    every year in spell.from..=spell.until {
      (spell.state == :river) == (year < @formed) and (spell.state == :lake) == @has_water(year)
    }
  }

  eve = @formed - 1
  runs_of(List.filled_by(last_year - eve + 1, age => @cover_in(eve + age)), eve)
}

fn Lake.cover_in(self, year: Year) -> Cover {
  if year < @formed { :river } else if @has_water(year) { :lake } else { :grass }
}

pub fn Lake.kilometers(self) -> F64 { geometry.length(@bed) * sheet.meters_per_unit / 1000.0 }

// All of the water is near the bed, and this is quicker to find than the pools are.
fn Lake.is_near(self, point: Point) -> Bool { geometry.is_within(point, river_width, @bed) }

// Whether any open water lies over the point.
pub fn Lake.covers(self, point: Point, year: Year) -> Bool {
  @is_near(point) and @shores(year).any(outline => geometry.winds_round(outline, point))
}

// Whether the bed comes anywhere near the arches of a bridge.
pub fn Lake.is_beside(self, arches: [Point]) -> Bool { arches.any(arch => @is_near(arch)) }

// Whether any open water lies under the line through those arches.
pub fn Lake.lies_under(self, arches: [Point], year: Year) -> Bool {
  @is_beside(arches) and @shores(year).any(outline => geometry.meets(arches, outline))
}

// Whether the point is inside the loop, so that the cutoff put it on the other bank.
pub fn Lake.encloses(self, point: Point) -> Bool { geometry.encloses(@bed, point) }

// The middle of the part of the loop that's on the sheet.
fn Lake.center(self) -> Point {
  shown = @bed.filter(node => sheet.holds(node))
  Point(shown.sum(node => node.x), shown.sum(node => node.y)) * (1.0 / F64(shown.size))
}

// Where to look for the lake in a year. That's where the most of its water can be seen, and as near
// to the middle of the loop as that allows.
pub fn Lake.viewpoint(self, survey: Survey, year: Year) -> Point {
  // While the lake has water, it's a point of the sheet that's in the middle of a pool.
  claim if @has_water(year) { @is_water_shown(result, year) }

  center = @center()
  (best, _) = @water_shown(year).max_by(((node, width)) => {
    (not survey.is_in_river(node), sheet.holds(node, margin: width), width, -node.distance(center))
  }) else return center

  best
}

fn Lake.water_shown(self, year: Year) -> List<(Point, F64)> {
  claim result.is_empty() == not @has_water(year)
  claim every found in result { @is_water_shown(found.0, year) }

  @pools(year).flat_map(pool => pool.filter(((node, _)) => sheet.holds(node)))
}

spec fn Lake.is_water_shown(self, point: Point, year: Year) -> Bool {
  sheet.holds(point) and any pool in @pools(year) {
    any water in pool { identical(water.0, point) }
  }
}

// The node on the sheet that's nearest to the middle of the bed, where the water lasts longest.
pub fn Lake.deepest_shown(self) -> Point {
  shown = List.filled_by(@bed.size, i => i).filter(i => sheet.holds(@bed[i]))
  @bed[shown.max_by(i => depth_at(i, @bed.size)) else panic("a lake is partly on the sheet")]
}
