import ./atlas { Atlas }
import ./rivers

fn straight_lake() -> Lake { rivers.long_water(Point(0.0, 100.0), 200) }

fn Lake.extents(self, year: Year) -> List<(F64, F64)> {
  @pools(year).map(pool => (pool[0].0.x, pool[pool.size - 1].0.x))
}

test "a lake fills its bed when it's cut off, and silts up from both ends" {
  lake = straight_lake()
  expect not lake.has_water(1799)
  expect lake.extents(1800) == [(0.0, 200.0)]
  expect lake.extents(1835) == [(50.0, 150.0)]
  expect not lake.has_water(1872)
  expect lake.spells().map(spell => "{spell.from}-{spell.until} {spell.state.name}")
    == ["1799-1799 river", "1800-1860 lake", "1861-2000 grass"]
  expect lake.kilometers() == 1.0
}

test "a river that comes back divides the lake" {
  var lake = straight_lake()
  lake.buried[8] = 1805
  expect lake.extents(1804) == [(10.0, 190.0)]
  expect lake.extents(1805) == [(10.0, 70.0), (90.0, 190.0)]
}

test "a lake that's cut off in the second year or the last has its story" {
  expect Lake { ..straight_lake(), formed: 1701 }.spells().map(spell => spell.from)
    == [1700, 1701, 1762]
  expect Lake { ..straight_lake(), formed: 2000 }.spells().map(spell => spell.from) == [1999, 2000]
}

test "a bed is buried in the very year that the river reaches it, even between the river's nodes" {
  bed = List.filled_by(21, i => Point(400.0 + F64(i) * 10.0, 150.0))
  buried = burials(bed, each(1730, 1731), rivers.creeping())
  expect buried[2..19] == List.filled(17, some(1739))

  // The ends have silted up by then.
  expect buried[..2] == [none, none]
}

// Lago Verde, in valley 93, was once told as a lake in a year in which the river covered all of it.
test "no lake has open water under the river, or fills again once it has closed" {
  set_time_limit(10m)
  valley = Atlas(each(1, 93))
  for lake in valley.lakes {
    expect lake.bed.all(node => valley.survey(lake.formed - 1).is_in_river(node))
    covers = lake.spells().map(spell => spell.state)
    expect covers == [:river, :lake] or covers == [:river, :lake, :grass]

    for year in lake.formed + 1..=last_year {
      for pool in lake.pools(year) {
        expect not pool.any(((node, _)) => valley.survey(year).is_in_river(node))
      }
    }
  }
}

test "a lake is looked for in water that the river doesn't cover, or else in the middle of its loop" {
  set_time_limit(5m)
  atlas = Atlas(each(1, 153))
  for lake in atlas.lakes {
    for year in lake.formed - 1..=last_year {
      at = lake.viewpoint(atlas.survey(year), year)
      if lake.has_water(year) {
        // A pool's first and last nodes are on its shore.
        expect lake.shores(year).any(outline => {
          geometry.encloses(outline, at) or geometry.is_within(at, 0.01, outline + outline[..1])
        })

        expect not atlas.survey(year).is_in_river(at)
      } else {
        expect at == lake.center()
      }
    }
  }
}
