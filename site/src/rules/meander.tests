import math { pi }

const soil = perlin.Noise { grid_spacing: 300.0 }

fn wave(amplitude: F64) -> List<Point> {
  List.filled_by(200, i => {
    x = F64(i) * 11.0
    Point(x, sheet.middle + amplitude * (x * 2.0 * pi / 440.0).sin())
  })
}

fn widest(course: [Point]) -> F64 {
  course.map(node => (node.y - sheet.middle).abs()).max() else 0.0
}

test "a straight river stays where it is" { expect crept(wave(0.0), soil, 1.0) == wave(0.0) }

test "bends swell" {
  var course = wave(30.0)
  for _ in 0..60 { course = respaced(crept(course, soil, 1.0)).course }

  expect widest(course) > 40.0
}

test "even the greatest flood only creeps" {
  course = wave(80.0)
  for i, node in crept(course, soil, 1000.0) {
    expect node.distance(course[i]) <= most_creep + 0.001
  }
}

test "respacing fills a gap, thins a crowd, and says where each node went" {
  even = respaced([0.0, 10.0, 12.0, 22.0, 46.0, 47.0].map(x => Point(x, 0.0)))
  expect even.course.map(node => node.x) == [0.0, 10.0, 22.0, 34.0, 46.0, 47.0]
  expect even.new_index == [0, 1, 1, 2, 4, 5]
}

test "a neck is found only where a loop nearly closes" {
  // The ends of this arc are a tenth of a turn apart, which is 37 units.
  horseshoe = List.filled_by(28, i => {
    angle = F64(i) * 2.0 * pi / 30.0
    Point(angle.cos(), angle.sin()) * 60.0
  })

  expect find_neck(horseshoe, 40.0) == Neck { upstream: 0, downstream: 27 }
  expect find_neck(horseshoe, 35.0) is none
  expect find_neck(wave(60.0), 40.0) is none
}
