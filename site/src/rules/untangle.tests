import random

fn stones(corners: [(Int, Int)]) -> Ring {
  corners.map(((x, y)) => Post.stone(Point(F64(x), F64(y))))
}

fn winding_at(rings: [Ring], x: F64, y: F64) -> Int {
  rings.sum(ring => geometry.winding(Point(x, y), ring.map(post => post.place([]))))
}

test "a border that doesn't cross itself is left alone" {
  square = stones([(0, 0), (0, 50), (50, 50), (50, 0)])
  expect untangled([square], []) == [square]
}

test "a pocket that's closed off becomes an enclave" {
  cup = stones([(0, 0), (0, 90), (90, 90), (90, 0), (60, 0), (60, 60), (30, 60), (30, 0)])
  lid = stones([(-10, -20), (-10, 10), (100, 10), (100, -20)])
  rings = untangled([cup, lid], [])
  expect rings.map(ring => ring.size).sorted() == [4, 8]
  expect winding_at(rings, 45.0, 30.0) == 0
  expect winding_at(rings, 15.0, 5.0) == 1
}

test "posts that survive stay afloat" {
  river = [Point(0.0, 50.0), Point(50.0, 50.0)]
  bow_tie: Ring = [:afloat(0), :afloat(1), :stone(Point(0.0, 0.0)), :stone(Point(50.0, 0.0))]
  expect untangled([bow_tie], river) == [[:afloat(0), :afloat(1), :stone(Point(25.0, 25.0))]]
}

test "two floating stretches that meet become one, and free the scrap between them" {
  river = [Point(0.0, 0.0), Point(50.0, 0.0), Point(100.0, 0.0)]
  scrap = stones([(45, 5), (30, 60), (70, 60), (55, 5)])
  homeland = stones([(100, -90), (0, -90)])
  upper: Ring = [:afloat(0), :afloat(1)]
  lower: Ring = [:afloat(1), :afloat(2)]
  whole: Ring = [:afloat(0), :afloat(1), :afloat(2)]
  expect untangled([upper + scrap + lower + homeland], river) == [whole + homeland, scrap]
}

test "a pocket is washed away only if it's all under water" {
  pocket = stones([(10, 0), (10, 8), (40, 8), (40, 0)])
  expect untangled([pocket], [Point(0.0, 0.0), Point(50.0, 0.0)]).is_empty()
  expect untangled([pocket], [Point(0.0, -5.0), Point(50.0, -5.0)]) == [pocket]
}

test "a pocket inside a bend is kept if there's dry land between its stones" {
  bend = [Point(0.0, 100.0), Point(0.0, 0.0), Point(100.0, 0.0)]
  pocket = stones([(5, 5), (10, 13), (13, 10)])
  expect untangled([pocket], bend) == [pocket]
  expect untangled([stones([(5, 5), (8, 13), (13, 8)])], bend).is_empty()
}

test "any scribble comes out with each point in just one country, the same one" (seed: u32) {
  var rng = random.new(seed)
  scribble = List.filled_by(12, _ => Post.stone(Point(rng.float(), rng.float()) * 1000.0))
  rings = untangled([scribble], [])
  for _ in 0..20 {
    (x, y) = (rng.float() * 1000.0, rng.float() * 1000.0)
    expect winding_at(rings, x, y) == winding_at([scribble], x, y).clamp(0, 1)
  }
}
