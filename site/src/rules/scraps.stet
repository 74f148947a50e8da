// The connected pieces of each country's ground that are on the other's bank.
import graph { UnionFind }
import ./geometry { Point }
import ./patches { Patch }
import ./sheet
import ./spots { Spot, grid_over }
import ./survey { Country }

// Its patches are in order from west to east.
pub data Scrap { country: Country, patches: List<Patch>, hectares: F64 }

// How far east or west of the scrap a point is, which is negative if it's neither.
fn Scrap.gap_to(self, point: Point) -> F64 {
  max(@patches[0].west - point.x, point.x - @patches[@patches.size - 1].east)
}

pub fn Scrap.holds(self, point: Point) -> Bool {
  @gap_to(point) <= 0.0 and @patches.any(patch => patch.holds(point))
}

// The index of the point that's closest to any part of the scrap, when they're all outside it.
pub fn Scrap.closest(self, points: [Point]) -> Size {
  require points.size > 0

  // This runs as the years play, so it skips whatever is too far to the east or the west.
  var best: Size = 0, least = sheet.width + sheet.height
  for index in List.filled_by(points.size, i => i).sorted_by(i => @gap_to(points[i])) {
    point = points[index]
    if @gap_to(point) >= least { break }
    for patch in @patches {
      if max(patch.west - point.x, point.x - patch.east) >= least { continue }
      distance = patch.distance_to(point)
      if distance < least { (best, least) = (index, distance) }
    }
  }

  best
}

// A spot well inside the scrap, which is dry if any is. It's none if the scrap is too small to have
// one.
pub fn Scrap.best_spot(self, is_wet: fn(Point) -> Bool) -> Spot? {
  claim if result is some(spot) { @patches.any(patch => patch.holds(spot.point())) }

  edges = @outline().map(ring => geometry.closed(ring))
  var best_wet: Spot? = none

  // A coarse grid nearly always finds dry ground. The last one has every spot.
  for step in [50, 10, 1] {
    inside = @spots(step)
    dry = inside.filter(spot => not is_wet(spot.point()))
    if dry.max_by(spot => clearance(spot.point(), edges)) is some(best) { return best }
    if best_wet is none {
      best_wet = inside.max_by(spot => clearance(spot.point(), edges))
    }
  }

  best_wet
}

fn Scrap.spots(self, step: Int) -> List<Spot> {
  claim every spot in result { @patches.any(patch => patch.holds(spot.point())) }

  @patches.flat_map(patch => {
    northwest = Point(patch.west, min(patch.north.west, patch.north.east))
    southeast = Point(patch.east, max(patch.south.west, patch.south.east))
    grid_over(northwest, southeast, step).filter(spot => patch.holds(spot.point()))
  })
}

fn clearance(point: Point, lines: [List<Point>]) -> F64 {
  var least = sheet.width
  for line in lines {
    for i in 1..line.size {
      least = min(least, geometry.distance_to_segment(point, line[i - 1], line[i]))
    }
  }

  least
}

// The rings that bound the scrap and its holes, by the even-odd rule.
pub fn Scrap.outline(self) -> List<List<Point>> {
  // Corners 2n and 2n + 1 are the ends of a patch's north side or its south side.
  corners = @patches.flat_map(patch => patch.corners())

  // Down each cut, the corners pair off. The outline runs from one of a pair to the other, which is
  // no distance if one patch just carries on from the last.
  order = List.filled_by(corners.size, i => i).sorted_by(i => (corners[i].x, corners[i].y))
  var partner = List.filled(corners.size, 0)
  for rank, corner in order { partner[corner] = order[rank ^ 1] }

  var is_traced = List.filled(corners.size, false), rings = List<List<Point>>()
  for start in 0..corners.size {
    var ring = List<Point>(), from: Int = start
    while not is_traced[from] {
      for end in [from, from ^ 1] {
        is_traced[end] = true
        if ring.last() != corners[end] { ring.push(corners[end]) }
      }

      from = partner[from ^ 1]
    }

    if not ring.is_empty() { rings.push(ring) }
  }

  rings
}

pub fn find_scraps(all: [Patch], country: Country) -> List<Scrap> {
  claim every scrap in result {
    scrap.country == country and every patch in scrap.patches { patch.country == country }
  }

  // No ground is lost, added or given to two scraps.
  claim every point: Point {
    result.sum(scrap => scrap.patches.count(patch => patch.holds(point)))
      == all.count(patch => patch.country == country and patch.holds(point))
  }

  stranded = all.filter(patch => patch.country == country)
  labels = label_connected(stranded)
  var groups = Map<Size, List<Patch>>()
  for i, patch in stranded {
    invariant every _, members in groups { members.all(member => member.country == country) }
    invariant every point: Point {
      groups.values().sum(members => members.count(member => member.holds(point)))
        == stranded[..i].count(done => done.holds(point))
    }

    groups.get_or_insert(labels[i], []).push(patch)
  }

  groups.map((_, members) => Scrap {
    country,
    patches: members,
    hectares: members.sum(patch => patch.hectares()),
  })
}

// Two patches get the same label just when a chain of neighbors joins them.
fn label_connected(eastward: [Patch]) -> List<Size> {
  var joined = UnionFind()
  for i, patch in eastward {
    for earlier in reverse 0..i {
      if eastward[earlier].east < patch.west { break }
      if eastward[earlier].leads_to(patch) { _ = joined.union(earlier, i) }
    }
  }

  joined.labels(eastward.size)
}
