// How a river moves. Its course is a list of nodes along the middle of the stream, from west to
// east. Nothing here knows about the border.
import extra/perlin
import ./geometry { Point }
import ./sheet

pub const river_width = 22.0

// In a year, no node creeps as far as the bank that it had.
pub const most_creep = 4.5

pub const spacing = 13.0
const least_spacing = 8.0
const most_spacing = 18.0

// A whole year's erosion in one step would make the course zigzag.
const seasons = 6
const erosion_rate = 12.5

// How far downstream the current remembers a bend. This sets the size of the meanders.
const memory = 45.0

// A bend that's tighter than this only chokes the current, and wears its bank no faster.
const tightest_bend = 1.0 / (2.2 * river_width)

// The hills begin this far from the middle of the valley.
pub const plain_reach = 400.0

// A loop has at least this many nodes, so that neighbors aren't mistaken for a neck.
const least_loop = 16

// No loop reaches this far down the valley and then returns.
const most_backtrack = 700.0

// The two nodes at which a loop nearly touches itself.
pub data Neck { upstream: Size, downstream: Size } where upstream < downstream

// A course with its nodes evenly spaced again, and the new index of each of the old nodes.
pub type Respaced { pub readonly course: List<Point>, pub readonly new_index: List<Size> }
  claim @new_index.all(index => index < @course.size)
  claim every later, index in @new_index {
    every earlier in 0..later { @new_index[earlier] <= index }
  }

pub fn covers(course: [Point], point: Point) -> Bool {
  geometry.is_within(point, river_width / 2.0, course)
}

// Whether the river covers all of a straight line, which in a bend can be dry between wet ends.
pub fn covers_line(course: [Point], from: Point, to: Point) -> Bool {
  // The water round one straight piece of the course has no dents.
  for i in 1..course.size {
    (a, b) = (course[i - 1], course[i])
    if geometry.is_near_segment(from, river_width / 2.0, a, b)
        and geometry.is_near_segment(to, river_width / 2.0, a, b) {
      return true
    }
  }

  if not covers(course, from) or not covers(course, to) { return false }
  if from.is_near(to, 0.001) { return true }
  middle = from.toward(to, 0.5)
  covers_line(course, from, middle) and covers_line(course, middle, to)
}

// Where each node is after a year's erosion. `flow` is 1 in an ordinary year.
pub fn crept(course: [Point], soil: perlin.Noise, flow: F64) -> List<Point> {
  rates = course.map(node => erosion_rate * flow * (1.0 + 0.5 * soil.sample(node.x, node.y)))
  var moved: List<Point> = course
  for _ in 0..seasons { moved = after_season(moved, rates) }

  moved
}

// This is Howard and Knutson's model. The fastest water lags behind each bend, so a bank wears by
// the curvature upstream of it, and bends both swell and travel down the valley.
fn after_season(course: [Point], rates: [F64]) -> List<Point> {
  limit = most_creep / F64(seasons)
  var moved: List<Point> = course, remembered = 0.0
  for i in 1..course.size - 1 {
    (before, here, after) = (course[i - 1], course[i], course[i + 1])
    bend = curvature(before, here, after)
    felt = bend.clamp(-tightest_bend, tightest_bend)
    remembered += (felt - remembered) * min(before.distance(here) / memory, 1.0)
    wear = (rates[i] * (2.5 * remembered - bend)).clamp(-limit, limit)
    step = (after - before).rightward() * -wear
    moved[i] = here + step * softness(here, step)
  }

  moved
}

// One over the radius of the circle through three points. It's positive for a turn to the right.
fn curvature(a: Point, b: Point, c: Point) -> F64 {
  2.0 * (b - a).cross(c - b) / (a.distance(b) * b.distance(c) * a.distance(c))
}

// The share of a step that the ground allows, which falls to nothing as it climbs into the hills.
fn softness(from: Point, step: Point) -> F64 {
  offset = from.y - sheet.middle
  if offset * step.y <= 0.0 { return 1.0 }
  ((plain_reach - offset.abs()) / 220.0).clamp(0.0, 1.0)
}

// Adds nodes where a bend has stretched, and drops them where they crowd. The ends are kept.
pub fn respaced(course: [Point]) -> Respaced {
  claim result.new_index.size == course.size

  // A node stays where it is, unless it's dropped in favor of one that's nearer than its bank.
  claim every i, node in course {
    kept = result.course[result.new_index[i]]
    identical(kept, node) or not (kept.distance(node) >= river_width / 2.0)
  }

  var even = List<Point>(), new_index = List<Size>()
  for i, node in course {
    gap = if even.last() is some(last) { last.distance(node) } else { spacing }
    if gap > most_spacing { even.push(halfway_to(course, i)) }
    if gap >= least_spacing or i == course.size - 1 { even.push(node) }
    new_index.push(even.size - 1)
  }

  Respaced { course: even, new_index }
}

// The point on the curve halfway from the node before to this one. The middle of the straight line
// between them would leave a flat spot in the bend.
fn halfway_to(course: [Point], i: Int) -> Point {
  inner = course[i - 1].toward(course[i], 0.5)
  if i < 2 or i + 1 >= course.size { return inner }
  bend = curvature(course[i - 2], course[i - 1], course[i])
    + curvature(course[i - 1], course[i], course[i + 1])
  chord = course[i] - course[i - 1]
  inner - chord.rightward() * (bend * chord.dot(chord) / 16.0).clamp(-1.0, 1.0)
}

// The first neck that's narrower than `reach`, if the river has one.
pub fn find_neck(course: [Point], reach: F64) -> Neck? {
  claim if result is some(neck) { neck.downstream < course.size }

  for upstream, node in course {
    var downstream = upstream + least_loop
    while downstream < course.size {
      if course[downstream].x > node.x + most_backtrack { break }
      gap = node.distance(course[downstream])
      if gap < reach { return Neck { upstream, downstream } }

      // The river needs at least this many nodes to come back within reach.
      downstream += ((gap - reach) / most_spacing).to_int_clamped(1, 1000)
    }
  }

  none
}
