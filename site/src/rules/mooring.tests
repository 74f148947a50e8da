const river = [Point(0.0, 0.0), Point(10.0, 0.0), Point(20.0, 0.0), Point(30.0, 0.0)]

fn stone(x: F64, y: F64) -> Post { :stone(Point(x, y)) }

test "a stone is set only at an end that has left the last one behind" {
  ring: Ring = [stone(10.0, -2.0), :afloat(1), :afloat(2), stone(20.0, -9.0)]
  expect moored([ring], river)
    == [[stone(10.0, -2.0), :afloat(1), :afloat(2), stone(20.0, 0.0), stone(20.0, -9.0)]]
}

test "a stretch that ends in midstream is carried on to the next node" {
  ring: Ring = [stone(3.0, 0.0), :afloat(1), :afloat(2), stone(27.0, 0.0)]
  expect moored([ring], river)
    == [[stone(3.0, 0.0), :afloat(0), :afloat(1), :afloat(2), :afloat(3), stone(27.0, 0.0)]]
}
