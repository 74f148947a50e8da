// Runs the river and the border through the years of the atlas.
import random
import extra/perlin
import ./frontier { Frontier }
import ./geometry { Point }
import ./meander
import ./sheet
import ./survey { Survey, bank_of, country_within }

// Bends travel downstream and leave straight water behind them, so the river starts well to the
// west.
const source_x = -900.0
const mouth_x = sheet.width + 400.0

// The river has been wandering for this long when the treaty is signed.
const years_before_treaty = 120

// An ordinary year's water breaks through a neck that's narrower than this. A flood breaks wider
// ones.
const neck_reach = 1.8 * meander.river_width

// The survey of each year, from the first to the last.
pub fn surveys(seed: u32) -> List<Survey> {
  claim result.size == sheet.year_count

  var rng = random.new(seed)
  soil = perlin.Noise { grid_spacing: 520.0, seed }
  var frontier = Frontier(young_river(edit rng))
  for _ in 0..years_before_treaty {
    _ = pass_year(edit frontier, soil, 1.0)
    frontier = Frontier(frontier.river)
  }

  var years: List<Survey> = [Survey(frontier)]
  for _ in 1..sheet.year_count {
    flow = if rng.chance(0.06) { 1.5 + 0.5 * rng.float() } else { 0.7 + 0.5 * rng.float() }
    loops = pass_year(edit frontier, soil, flow)
    years.push(Survey(frontier, loops: loops))
  }

  years
}

// A river of gentle bends, each with its own length and depth.
fn young_river(edit rng: random.Rng) -> List<Point> {
  depth = perlin.Noise { grid_spacing: 420.0, seed: rng.next() }
  length = perlin.Noise { grid_spacing: 520.0, seed: rng.next() }
  var course = List<Point>(), at = Point(source_x, sheet.middle), phase = 0.0
  while at.x < mouth_x {
    course.push(at)
    phase += meander.spacing / (78.0 + 30.0 * length.sample(at.x, 0.0))
    swing = (0.7 + 0.6 * depth.sample(at.x, 0.0)) * phase.sin()
    heading = swing - (at.y - sheet.middle) / 600.0
    at += Point(heading.cos(), heading.sin()) * meander.spacing
  }

  course
}

// Returns the beds that the river abandons.
fn pass_year(edit frontier: Frontier, soil: perlin.Noise, flow: F64) -> List<List<Point>> {
  frontier.set_stones()
  frontier.creep(meander.crept(frontier.river, soil, flow))
  frontier.respace()
  frontier.untangle()
  cut_off_loops(edit frontier, neck_reach * max(flow, 1.0))
}

fn cut_off_loops(edit frontier: Frontier, reach: F64) -> List<List<Point>> {
  claim identical(frontier.border(), old frontier.border())

  // Nobody goes to bed in one country, and is put in the other by the night's flood.
  claim every home: Point {
    country_within(frontier.border(), home) == country_within(old frontier.border(), home)
  }

  // Each loop that's cut off puts just the ground inside it on the other bank.
  claim every home: Point {
    (bank_of(frontier.river, home) != bank_of(old frontier.river, home))
      == (result.count(bed => geometry.encloses(bed, home)) % 2 == 1)
  }

  var loops = List<List<Point>>()
  while meander.find_neck(frontier.river, reach) is some(neck) {
    invariant every home: Point {
      (bank_of(frontier.river, home) != bank_of(old frontier.river, home))
        == (loops.count(bed => geometry.encloses(bed, home)) % 2 == 1)
    }

    loops.push(frontier.river[neck.upstream..neck.downstream + 1])
    frontier.cut_off(neck)
  }

  loops
}
