// One year's water, and the rules for writing lakes' names beside it.
import ../drawing { river_with_banks, rounding, shore_line }
import ../geometry { Point }
import ../lakes { Lake }
import ../sheet { Year, meters_per_unit }
import ./ink { Ink }
import ./labels { Footprint, Label }
import ./lettering

pub const farthest = 200.0 / meters_per_unit

// Water that's farther than this makes no difference to a name.
const horizon = 1.25 * farthest

// The river is taken this many segments at a time, so that most of it can be passed over quickly.
const piece_length = 16

const country_names = lettering.country_names()

// `shores` and `labels` have an entry for each lake.
pub type Scene {
  pub readonly shores: List<List<Ink>>,
  river: List<Ink>,
  pub readonly labels: List<Label?>,
}
  claim @labels.size == @shores.size
  // The middle of a name is within 200 m of its lake's water, and no nearer to any other lake's.
  claim every lake, written in @labels {
    if written is some(label) { is_by_own_water(label.footprint.middle, lake, @shores) }
  }
  // A name is on the sheet, and clear of all the water and of the countries' names.
  claim every written in @labels {
    if written is some(label) { is_clear(label.footprint, @river, @shores) }
  }
  // No name is printed over another lake's.
  claim every lake, written in @labels {
    every other, rival in @labels {
      if lake != other and written is some(a) and rival is some(b) {
        not (a.footprint.ink.touches(b.footprint.ink) and b.footprint.ink.touches(a.footprint.ink))
      }
    }
  }

spec fn is_by_own_water(middle: Point, lake: Int, shores: [List<Ink>]) -> Bool {
  own = distance(shores[lake], middle, only_on_sheet: true)
  own <= 200.0 / meters_per_unit
    and every other, water in shores { other == lake or distance(water, middle) >= own }
}

spec fn is_clear(name: Footprint, river: [Ink], shores: [List<Ink>]) -> Bool {
  sheet.holds(name.ink.northwest)
    and sheet.holds(name.ink.southeast)
    and every piece in river { not name.ink.touches(piece) }
    and every country in country_names { not name.ink.touches(country) }
    and every water in shores {
      every shore in water { not is_wet_by(shore, name) }
    }
}

pub fn Scene.new(course: [Point], lakes: [Lake], year: Year) -> Scene {
  river = List.filled_by((course.size - 1).ceil_div(piece_length), i => {
    piece = course[i * piece_length..min((i + 1) * piece_length + 1, course.size)]
    Ink(piece, river_with_banks / 2.0)
  })

  shores = lakes.map(lake => lake.shores(year).map(ring => Ink(geometry.closed(ring), shore_line)))
  Scene { shores, river, labels: List.filled(shores.size, none) }
}

// Writes a lake's name, unless the scene doesn't allow it there.
pub fn Scene.write(edit self, lake: Size, label: Label) -> Bool {
  require lake < @labels.size and 0.0 <= label.footprint.margin <= farthest
  claim result == old @allows(lake, label.footprint)
  claim if result { identical(@labels[lake], some(label)) }

  if not @allows(lake, label.footprint) { return false }
  @labels[lake] = label
  true
}

// Whether writing the name would keep the scene's claims. This knows nothing of farms or villages.
pub fn Scene.allows(self, lake: Size, name: Footprint) -> Bool {
  is_in_the_open(name, @river, @shores)
    and not @labels.any(written => written is some(other) and name.ink.touches(other.footprint.ink))
    and @is_by_water_of(lake, name)
}

fn Scene.is_by_water_of(self, lake: Size, name: Footprint) -> Bool {
  claim if result and 0.0 <= name.margin <= farthest { is_by_own_water(name.middle, lake, @shores) }

  // Water that's beyond the sheet can't be seen, so a name has to be near some that isn't.
  own = distance(@shores[lake], name.middle, only_on_sheet: true)
  spare = name.margin + rounding
  if not (own + spare <= farthest) { return false }
  for other, water in @shores {
    if other == lake { continue }
    if not (distance(water, name.middle) >= own + 2.0 * spare) { return false }
  }

  true
}

// This counts the lines of the banks too.
pub fn Scene.has_river_at(self, point: Point) -> Bool {
  dot = Ink([point, point], 0.0)
  @river.any(piece => dot.touches(piece))
}

fn is_in_the_open(name: Footprint, river: [Ink], shores: [List<Ink>]) -> Bool {
  sheet.holds(name.ink.northwest)
    and sheet.holds(name.ink.southeast)
    and not river.any(piece => name.ink.touches(piece))
    and not shores.any(water => water.any(shore => is_wet_by(shore, name)))
    and not country_names.any(country => name.ink.touches(country))
}

// A pool is just wide enough to hold a name that doesn't touch its shore.
fn is_wet_by(shore: Ink, name: Footprint) -> Bool {
  name.ink.touches(shore)
    or shore.box_meets(name.middle, name.middle, 0.0) and geometry.encloses(shore.line, name.middle)
}

// How far it is to the nearest of these shores, or else to the horizon.
pub fn distance(shores: [Ink], point: Point, only_on_sheet: Bool = false) -> F64 {
  claim 0.0 <= result <= horizon

  var least = horizon
  for shore in shores {
    if not shore.box_meets(point, point, least) { continue }
    for i in 1..shore.line.size {
      (from, to) = (shore.line[i - 1], shore.line[i])
      if not geometry.is_near_segment(point, least, from, to) { continue }
      nearest = geometry.nearest_on_segment(point, from, to)
      if sheet.holds(nearest) or not only_on_sheet { least = min(least, point.distance(nearest)) }
    }
  }

  least
}
