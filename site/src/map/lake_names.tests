import ../rules/spots { Spot }

test "every lake's name can be read, is near its lake, and only moves if it has to" {
  set_time_limit(10m)
  var moved = 0
  for number in 0..8 {
    atlas = Atlas(u32(number))
    for index, line in lines(atlas) {
      lake = atlas.lakes[index]
      middles = letters(lake.name, line)
      expect is_legible(middles)
      expect middles.any(at => geometry.is_within(at, 50.0, lake.bed))
      if line == lake.name_line() { continue }

      moved += 1
      expect has_room(lake.name, line) and not is_legible(letters(lake.name, lake.name_line()))
    }
  }

  expect moved > 8
}

test "a level line can be read, wherever the water is" (spot: Spot) {
  for line in level_lines("Horseshoe Lake 2", spot.point()) {
    expect is_legible(letters("Horseshoe Lake 2", line))
  }
}
