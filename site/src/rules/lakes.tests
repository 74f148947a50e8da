fn straight_lake() -> Lake {
  bed = List.filled_by(21, i => Point(F64(i) * 10.0, 100.0))
  Lake { name: "Long Water", formed: 1800, bed, buried: List.filled(21, none) }
}

fn Lake.extents(self, year: Year) -> List<(F64, F64)> {
  @pools(year).map(pool => (pool[0].0.x, pool[pool.size - 1].0.x))
}

test "a lake fills its bed when it's cut off, and silts up from both ends" {
  lake = straight_lake()
  expect not lake.has_water(1799)
  expect lake.extents(1800) == [(0.0, 200.0)]
  expect lake.extents(1835) == [(50.0, 150.0)]
  expect not lake.has_water(1872)
  expect lake.last_year_of_water() == 1860 and lake.kilometers() == 1.0
}

test "a river that comes back divides the lake" {
  var lake = straight_lake()
  lake.buried[8] = 1805
  expect lake.extents(1804) == [(10.0, 190.0)]
  expect lake.extents(1805) == [(10.0, 70.0), (90.0, 190.0)]
}
