// A river along y = 0, with a square loop to the south between nodes 2 and 5.
fn looped() -> Frontier {
  corners = [(0, 0), (10, 0), (20, 0), (20, 12), (32, 12), (32, 0), (42, 0), (52, 0)]
  Frontier(corners.map(((x, y)) => Point(F64(x), F64(y))))
}

const neck = Neck { upstream: 2, downstream: 5 }

fn Frontier.drift(edit self, south: F64) {
  @set_stones()
  @creep(@river.map(node => node + Point(0.0, south)))
  @respace()
}

fn Frontier.is_northern(self, x: F64, y: F64) -> Bool {
  @border().sum(ring => geometry.winding(Point(x, y), ring)) == 1
}

test "ground that the river creeps across changes country" {
  var frontier = looped()
  expect not frontier.is_northern(5.0, 2.0)
  frontier.drift(3.0)
  expect frontier.is_northern(5.0, 2.0) and not frontier.is_northern(5.0, 4.0)
}

test "a loop that's cut off keeps its border, while the rest goes on creeping" {
  var frontier = looped()
  frontier.cut_off(neck)
  expect frontier.river.all(node => node.y == 0.0)
  expect frontier.border() == looped().border()

  for _ in 0..10 { frontier.drift(-3.0) }

  expect frontier.is_northern(26.0, 11.0) and not frontier.is_northern(26.0, 13.0)
  expect frontier.is_northern(26.0, -20.0)
  expect not frontier.is_northern(15.0, -20.0) and not frontier.is_northern(37.0, -20.0)
}

test "the trail behind a retreating river stays put when the river turns aside" {
  var frontier = looped()
  frontier.cut_off(neck)
  for _ in 0..10 { frontier.drift(-3.0) }

  frontier.set_stones()
  frontier.creep(frontier.river.map(node => node + Point(4.0, -1.0)))
  expect frontier.is_northern(20.5, -15.0) and not frontier.is_northern(19.5, -15.0)
}

test "a node that's added to the border's stretch of river gets a post" {
  var frontier = Frontier([0.0, 24.0, 26.0, 36.0].map(x => Point(x, 0.0)))
  frontier.respace()
  expect frontier.river.map(node => node.x) == [0.0, 12.0, 24.0, 36.0]
  expect frontier.rings[0][..4] == [:afloat(0), :afloat(1), :afloat(2), :afloat(3)]
}
