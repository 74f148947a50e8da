// The model works from README.md's rule for a lake's name, on points along each name's letters.
import ../../tests/helpers/plane {
  SheetPoint, between, distance_to, distance_to_rings, from_middle, gap, is_filled, length_of,
}

fn points(line: [Point]) -> List<SheetPoint> { line.map(at => (at.x, at.y)) }

// What one year's map has on it.
data Ground { river: List<SheetPoint>, pools: List<List<List<SheetPoint>>>, inks: List<Ink> }

fn Ground.new(atlas: Atlas, year: Year) -> Ground {
  var inks = lettering.country_names()
  for index, footing in atlas.footings(year) {
    inks += lettering.place_inks(atlas.places[index], footing)
  }

  pools = atlas.lakes.map(lake => lake.shores(year).map(shore => points(shore)))
  Ground { river: points(atlas.survey(year).river()), pools, inks }
}

// Only what's within 600 m east or west of a name's middle can matter to it.
fn Ground.near(self, x: F64) -> Ground {
  (first, last) = (
    @river.find_where(at => at.0 > x - 120.0) else 0,
    @river.find_last_where(at => at.0 < x + 120.0) else 0,
  )

  Ground {
    river: @river[first..last + 1],
    pools: @pools.map(rings => rings.filter(ring => ring.any(at => (at.0 - x).abs() < 120.0))),
    inks: @inks.filter(part => part.northwest.x < x + 120.0 and part.southeast.x > x - 120.0),
  }
}

fn Ground.is_clear(self, at: SheetPoint, room: F64) -> Bool {
  sheet.holds(Point(at.0, at.1), margin: room)
    and distance_to(@river, at) > 11.0 + room
    and @inks.all(part => {
      at.0 < part.northwest.x - room
        or at.0 > part.southeast.x + room
        or distance_to(points(part.line), at) > part.reach + room
    })
    and @pools.all(rings => distance_to_rings(rings, at) > room and not is_filled(rings, at))
}

// Points round a ring, about a meter apart.
fn finely(ring: [SheetPoint]) -> List<SheetPoint> {
  List
    .filled_by(ring.size, i => (ring[i], ring[(i + 1) % ring.size]))
    .flat_map(((a, b)) => { List.filled_by(64, k => between(a, b, F64(k) / 64.0)) })
}

// Of a lake's own water, only what's on the sheet counts.
fn Ground.is_by(self, lake: Int, at: SheetPoint, spare: F64) -> Bool {
  shown = @pools[lake]
    .flat_map(ring => finely(ring))
    .filter(shore => sheet.holds(Point(shore.0, shore.1)))
  own = (shown.map(shore => gap(shore, at)).min() else 100.0) + spare
  5.0 * own <= 200.0 and List.filled_by(@pools.size, i => i).all(other => {
    other == lake or distance_to_rings(@pools[other], at) - spare >= own
  })
}

fn letters(label: Label) -> List<SheetPoint> {
  line = points(label.line)
  List.filled_by(13, i => from_middle(line, (label.width - 8.0) * (F64(i) / 12.0 - 0.5)))
}

fn expect_legible(names: [Label?], ground: Ground) {
  var written = List<SheetPoint>()
  for lake, name in names {
    label = name else continue
    (near, middles) =
      (ground.near(label.line[0].x / 2.0 + label.line[label.line.size - 1].x / 2.0), letters(label))
    expect length_of(points(label.line)) >= label.width
    expect near.is_by(lake, from_middle(points(label.line), 0.0), 0.0)
    expect middles.all(at => near.is_clear(at, 8.9) and written.all(other => gap(at, other) > 17.9))
    written += middles
  }
}

// A name may only be left off if no straight line has 10 m to spare for it, all round.
fn expect_no_room(atlas: Atlas, lake: Int, ground: Ground) {
  half = drawing.lake_type.width(atlas.lakes[lake].name) / 2.0 - 4.0
  water = ground.pools[lake]
      .flat_map(ring => ring)
      .first_where(at => sheet.holds(Point(at.0, at.1)))
    else panic("some of it shows")
  near = ground.near(water.0)
  for east in -60..=60 by 2 {
    for south in -60..=60 by 2 {
      (x, y) = (water.0 + F64(east), water.1 + F64(south))
      if not (near.is_clear((x, y), 11.0) and near.is_by(lake, (x, y), 2.0)) { continue }
      for degrees in 0..180 by 4 {
        (dx, dy) = (half * F64(degrees).to_radians().cos(), half * F64(degrees).to_radians().sin())
        shares = [1.0, -1.0] + List.filled_by(19, i => F64(i - 9) / 10.0)
        expect not shares.all(share => near.is_clear((x + share * dx, y + share * dy), 11.0))
      }
    }
  }
}

test "every name is whole, clear and by its own water, and is only left off for want of room" {
  set_time_limit(20m)
  (number, left_off) = each((0, 4), (1, 7), (2, 0), (10, 0), (28, 17), (33, 0), (153, 0), (500, 0))
  atlas = Atlas(u32(number))
  var unnamed = 0
  for age, names in plan(atlas) {
    year = first_year + age
    missing = atlas.open_lakes(year).filter(lake => names[lake] is none)
    expect names.count(name => name is not none) + missing.size == atlas.open_lakes(year).size
    unnamed += missing.size
    if missing.is_empty() and year % 2 == 1 { continue }

    ground = Ground(atlas, year)
    expect_legible(names, ground)
    for lake in missing { expect_no_room(atlas, lake, ground) }
  }

  expect unnamed == left_off
}

test "a name starts in the room that the farms left for it if it can, and seldom moves" {
  set_time_limit(10m)
  atlas = Atlas(each(2, 4, 25))
  years = plan(atlas)
  var at_home = 0, moves = 0
  for index, lake in atlas.lakes {
    lines = years.filter_map(names => names[index]?.line)
    if lines.first() == shore_lines.reserved(lake) { at_home += 1 }
    moved_at = List.filled_by(lines.size, i => i).filter(i => i == 0 or lines[i] != lines[i - 1])
    for i in 1..moved_at.size {
      expect moved_at[i] - moved_at[i - 1] >= 8
      expect not lines[..moved_at[i]].has(lines[moved_at[i]])
      moves += 1
    }
  }

  expect 2 * at_home > atlas.lakes.size and 0 < moves < atlas.lakes.size
}

test "the planner keeps room for each sign where the map puts it" {
  set_time_limit(3m)
  atlas = Atlas(23)
  planner = Planner(atlas)
  for year in 1700..=2000 by 10 {
    expect List.filled_by(atlas.places.size, index => planner.footing(index, year))
      == atlas.footings(year)
  }
}
