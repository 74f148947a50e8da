// Runs the river and the border through the years of the atlas.
import random
import extra/perlin
import ./frontier { Frontier }
import ./geometry { Point }
import ./meander
import ./sheet
import ./survey { Survey, country_within }
import ./treaty

// Bends travel downstream and leave straight water behind them, so the river starts well to the
// west.
const source_x = -900.0
const mouth_x = sheet.width + 400.0

// The river has been wandering for this long when the treaty is signed.
const years_before_treaty = 120

// An ordinary year's water breaks through a neck that's narrower than this. A flood breaks wider
// ones.
const neck_reach = 1.8 * meander.river_width

// Whether the border starts in the river, and each year's comes from the last as the treaty says.
pub spec fn keeps_treaty(years: [Survey], seed: u32) -> Bool {
  opaque
  years.size > 0
    and years[0].loops.is_empty()
    and treaty.is_all_afloat(years[0].frontier)
    and every i in 1..years.size { follows(years[i - 1], years[i], soil_of(seed)) }
}

spec fn follows(before: Survey, after: Survey, soil: perlin.Noise) -> Bool {
  opaque
  any flow: F64 {
    meander.crept(before.river(), soil, flow) returns _
      and treaty.is_kept(
        before.frontier,
        meander.crept(before.river(), soil, flow),
        after.loops,
        after.frontier,
      )
  }
}

fn soil_of(seed: u32) -> perlin.Noise { perlin.Noise { grid_spacing: 520.0, seed } }

// The survey of each year, from the first to the last.
pub fn surveys(seed: u32) -> List<Survey> {
  claim result.size == sheet.year_count
  claim keeps_treaty(result, seed)

  var rng = random.new(seed)
  soil = soil_of(seed)
  var years: List<Survey> = [first_survey(soil, edit rng)]
  for _ in 1..sheet.year_count {
    flow = if rng.chance(0.06) { 1.5 + 0.5 * rng.float() } else { 0.7 + 0.5 * rng.float() }
    add_year(edit years, seed, flow)
  }

  years
}

fn first_survey(soil: perlin.Noise, edit rng: random.Rng) -> Survey {
  claim result.loops.is_empty() and treaty.is_all_afloat(result.frontier)

  var frontier = Frontier(young_river(edit rng))
  for _ in 0..years_before_treaty {
    _ = pass_year(edit frontier, soil, 1.0)
    frontier = Frontier(frontier.river)
  }

  Survey(frontier)
}

fn add_year(edit years: List<Survey>, seed: u32, flow: F64) {
  proved require keeps_treaty(years, seed)
  claim years.size == old years.size + 1 and keeps_treaty(years, seed)

  years.push(next_survey(years[years.size - 1], soil_of(seed), flow))
}

fn next_survey(last: Survey, soil: perlin.Noise, flow: F64) -> Survey {
  claim follows(last, result, soil)

  var frontier = last.frontier
  loops = pass_year(edit frontier, soil, flow)
  Survey(frontier, loops: loops)
}

// A river of gentle bends, each with its own length and depth.
fn young_river(edit rng: random.Rng) -> List<Point> {
  depth = perlin.Noise { grid_spacing: 420.0, seed: rng.next() }
  length = perlin.Noise { grid_spacing: 520.0, seed: rng.next() }
  var course = List<Point>(), at = Point(source_x, sheet.middle), phase = 0.0
  while at.x < mouth_x {
    course.push(at)
    phase += meander.spacing / (78.0 + 30.0 * length.sample(at.x, 0.0))
    swing = (0.7 + 0.6 * depth.sample(at.x, 0.0)) * phase.sin()
    heading = swing - (at.y - sheet.middle) / 600.0
    at += Point(heading.cos(), heading.sin()) * meander.spacing
  }

  course
}

// Returns the beds that the river abandons.
fn pass_year(edit frontier: Frontier, soil: perlin.Noise, flow: F64) -> List<List<Point>> {
  claim treaty.is_kept(
    old frontier,
    meander.crept(old frontier.river, soil, flow),
    result,
    frontier,
  )

  erode(edit frontier, meander.crept(frontier.river, soil, flow))
  cut_off_loops(edit frontier, neck_reach * max(flow, 1.0))
}

fn erode(edit frontier: Frontier, moved: [Point]) {
  claim treaty.is_erosion(old frontier, moved, frontier)

  frontier.set_stones()
  frontier.creep(moved)
  frontier.respace()
  prove treaty.is_dragged(old frontier, moved, frontier)
  frontier.untangle()
}

fn cut_off_loops(edit frontier: Frontier, reach: F64) -> List<List<Point>> {
  claim treaty.is_jump(old frontier, result, frontier)
  claim identical(frontier.border(), old frontier.border())

  // Nobody goes to bed in one country, and is put in the other by the night's flood.
  claim every home: Point {
    country_within(frontier.border(), home) == country_within(old frontier.border(), home)
  }

  var loops = List<List<Point>>()
  while meander.find_neck(frontier.river, reach) is some(neck) {
    invariant treaty.strands_only(loops, old frontier, frontier)

    loops.push(frontier.river[neck.upstream..neck.downstream + 1])
    frontier.cut_off(neck)
  }

  loops
}
