// The connected pieces of each country's ground that are on the other's bank.
import graph { UnionFind }
import ./geometry { Point }
import ./patches { Patch }
import ./sheet
import ./survey { Country }

// Its patches are in order from west to east.
pub data Scrap { country: Country, patches: List<Patch>, hectares: F64 }

// How far east or west of the scrap a point is, which is negative if it's neither.
fn Scrap.gap_to(self, point: Point) -> F64 {
  max(@patches[0].west - point.x, point.x - @patches[@patches.size - 1].east)
}

pub fn Scrap.holds(self, point: Point) -> Bool {
  @gap_to(point) <= 0.0 and @patches.any(patch => patch.holds(point))
}

// The index of the point that's closest to any part of the scrap, when they're all outside it.
pub fn Scrap.closest(self, points: [Point]) -> Size {
  require points.size > 0

  // This runs as the years play, so it skips whatever is too far to the east or the west.
  var best: Size = 0, least = sheet.width + sheet.height
  for index in List.filled_by(points.size, i => i).sorted_by(i => @gap_to(points[i])) {
    point = points[index]
    if @gap_to(point) >= least { break }
    for patch in @patches {
      if max(patch.west - point.x, point.x - patch.east) >= least { continue }
      distance = patch.distance_to(point)
      if distance < least { (best, least) = (index, distance) }
    }
  }

  best
}

pub fn find_scraps(all: [Patch], country: Country) -> List<Scrap> {
  stranded = all.filter(patch => patch.standing.country == country and patch.standing.is_stranded())
  labels = label_connected(stranded)
  var groups = Map<Size, List<Patch>>()
  for i, patch in stranded { groups.get_or_insert(labels[i], []).push(patch) }

  groups.map((_, members) => Scrap {
    country,
    patches: members,
    hectares: members.sum(patch => patch.hectares()),
  })
}

// Two patches get the same label just when a chain of neighbors joins them.
fn label_connected(eastward: [Patch]) -> List<Size> {
  var joined = UnionFind()
  for i, patch in eastward {
    for earlier in reverse 0..i {
      if eastward[earlier].east < patch.west { break }
      if eastward[earlier].leads_to(patch) { _ = joined.union(earlier, i) }
    }
  }

  joined.labels(eastward.size)
}
