// Compares two years' maps along lines that run from west to east. Every point of such a line is in
// one strip, so no sliver that it meets is missed. None of the rules' geometry is used here.
import ./geometry { Point }
import ./sheet
import ./survey { Survey }

const line_spacing = 4.0
const line_count = 300

// A piece of river or of border is listed for each line that it comes this near.
pub const nearness = 20.0

// How many times the border winds round a spot, which is 1 in Aldermark, and the spot's bank.
pub data Reading { claims: Int, is_north: Bool }

// A part of a line that neither year's border or river crosses. `loops` counts the newly abandoned
// loops that it's in.
pub data Strip { west: F64, east: F64, before: Reading, after: Reading, loops: Int }

// The first three are on the earlier year's map.
pub type Feature = river | floating_border | fixed_border | later_river
data Piece { feature: Feature, from: Point, to: Point }

pub type Transect { pub readonly y: F64, pub readonly strips: List<Strip>, pieces: List<Piece> }

type Layer = old_border | new_border | old_river | new_river | abandoned
data Mark { x: F64, layer: Layer, turn: Int }

// The first line is at y = `top`.
pub fn transects(before: Survey, after: Survey, top: F64) -> List<Transect> {
  var marks = List.filled(line_count, List<Mark>())
  for ring in before.border { mark(edit marks, ring, :old_border, top) }
  for ring in after.border { mark(edit marks, ring, :new_border, top) }
  for bed in after.loops { mark(edit marks, bed, :abandoned, top) }
  mark(edit marks, north_of(before.river()), :old_river, top)
  mark(edit marks, north_of(after.river()), :new_river, top)

  var lines = List.filled_by(line_count, i => {
    Transect { y: top + F64(i) * line_spacing, strips: strips(marks[i]), pieces: [] }
  })

  for piece in pieces(before, after) {
    (north, south) = (min(piece.from.y, piece.to.y), max(piece.from.y, piece.to.y))
    for i in line_at(north - nearness, top)..=line_at(south + nearness, top) {
      lines[i].pieces.push(piece)
    }
  }

  lines
}

fn line_at(y: F64, top: F64) -> Int { ((y - top) / line_spacing).to_int_clamped(0, line_count - 1) }

fn north_of(river: [Point]) -> List<Point> {
  river + [Point(river[river.size - 1].x, -9000.0), Point(river[0].x, -9000.0)]
}

fn mark(edit marks: List<List<Mark>>, ring: [Point], layer: Layer, top: F64) {
  for corner, a in ring {
    b = ring[(corner + 1) % ring.size]
    for i in line_at(min(a.y, b.y), top)..=line_at(max(a.y, b.y), top) {
      y = top + F64(i) * line_spacing
      if (a.y > y) == (b.y > y) { continue }
      x = a.x + (b.x - a.x) * (y - a.y) / (b.y - a.y)
      marks[i].push(Mark { x, layer, turn: if b.y > a.y { 1 } else { -1 } })
    }
  }
}

fn strips(marks: [Mark]) -> List<Strip> {
  var found = List<Strip>(), turns = [0; 5], west = 0.0
  for next in marks.sorted_by(each_mark => each_mark.x) {
    // A gap that's narrower than this is only rounding, between two lines that are the same.
    east = min(next.x, sheet.width)
    if east - west > 1e-6 {
      [old_border, new_border, old_river, new_river, abandoned] = turns
      found.push(Strip {
        west,
        east,
        before: Reading { claims: old_border, is_north: old_river != 0 },
        after: Reading { claims: new_border, is_north: new_river != 0 },
        loops: abandoned.abs(),
      })
    }

    turns[Int(next.layer)] += next.turn
    west = max(next.x, 0.0)
  }

  found
}

fn pieces(before: Survey, after: Survey) -> List<Piece> {
  var all = pieces_of(before.river(), :river) + pieces_of(after.river(), :later_river)
  for bed in after.loops { all += pieces_of(bed, :later_river) }

  for r, ring in before.frontier.rings {
    for i, post in ring {
      next = (i + 1) % ring.size
      is_afloat = post is :afloat(_) and ring[next] is :afloat(_)
      feature: Feature = if is_afloat { :floating_border } else { :fixed_border }
      all.push(Piece { feature, from: before.border[r][i], to: before.border[r][next] })
    }
  }

  all
}

fn pieces_of(line: [Point], feature: Feature) -> List<Piece> {
  List.filled_by(line.size - 1, i => Piece { feature, from: line[i], to: line[i + 1] })
}

pub fn Transect.is_near(self, x: F64, feature: Feature, distance: F64 = nearness) -> Bool {
  @pieces.any(piece => piece.feature == feature and piece.is_within(distance, x, @y))
}

fn Piece.is_within(self, distance: F64, x: F64, y: F64) -> Bool {
  if x < min(@from.x, @to.x) - distance or x > max(@from.x, @to.x) + distance { return false }
  (dx, dy, px, py) = (@to.x - @from.x, @to.y - @from.y, x - @from.x, y - @from.y)
  (along, length) = (px * dx + py * dy, dx.hypot(dy))
  if along <= 0.0 { return px.hypot(py) <= distance }
  if along >= length * length { return (px - dx).hypot(py - dy) <= distance }
  (px * dy - py * dx).abs() <= distance * length
}
