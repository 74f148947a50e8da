import ../rivers

fn lake_from(x: F64, y: F64) -> Lake { rivers.long_water(Point(x, y), 400) }

fn scene_of(lakes: [Lake]) -> Scene { Scene(rivers.course([(0, 700), (4200, 700)]), lakes, 1800) }

fn level(x: F64, y: F64) -> Label {
  Label.along([Point(x - 50.0, y), Point(x + 50.0, y)], 80.0, 0.0) else panic("it has room")
}

// The whole values of y, from the sheet's top to its bottom, at which the first lake's name can be.
fn rows_with_room(scene: Scene, x: F64) -> List<Int> {
  List.filled_by(1201, y => y).filter(y => scene.allows(0, level(x, F64(y)).footprint))
}

fn rows(from: Int, to: Int) -> List<Int> { List.filled_by(to - from + 1, i => from + i) }

test "a name is within 200 m of its water, but not on it or in it" {
  expect rows_with_room(scene_of([lake_from(300.0, 500.0)]), 500.0)
    == rows(450, 479) + rows(521, 550)
}

test "a name is no nearer to another lake's water" {
  scene = scene_of([lake_from(300.0, 500.0), lake_from(300.0, 561.0)])
  expect rows_with_room(scene, 500.0) == rows(450, 479) + rows(521, 530)
}

test "a name is clear of the river, the countries' names and the sheet's edges" {
  expect rows_with_room(scene_of([lake_from(300.0, 650.0)]), 500.0)
    == rows(600, 629) + rows(671, 679)
  expect rows_with_room(scene_of([lake_from(500.0, 250.0)]), 700.0)
    == rows(225, 229) + rows(271, 300)
  expect rows_with_room(scene_of([lake_from(-200.0, 40.0)]), 46.0) == rows(9, 19) + rows(61, 90)
  expect rows_with_room(scene_of([lake_from(-200.0, 40.0)]), 44.0).is_empty()
}

test "a name that's written leaves no room for another" {
  var scene = scene_of([lake_from(300.0, 500.0), lake_from(300.0, 571.0)])
  expect scene.write(1, level(500.0, 545.0))
  expect rows_with_room(scene, 500.0) == rows(450, 479) + rows(521, 526)
  expect not scene.write(0, level(500.0, 530.0)) and scene.labels[0] is none
}
