import ./centuries
import ./patches { Patchwork }
import ./rivers { course, without_loops }
import ./survey { Survey }

fn sizes(survey: Survey, country: Country) -> List<F64> {
  find_scraps(Patchwork(survey).stranded, country)
    .map(scrap => scrap.hectares)
    .sorted_by(size => size)
}

fn sizes_text(beds: [List<Point>]) -> Text {
  Country.all
    .map(country => sizes(without_loops(beds), country).map(size => size.to_fixed(2)).join(" "))
    .join(" | ")
}

test "a river that has never jumped leaves no scrap" { expect sizes_text([]) == " | " }

test "pieces that only touch at a point are separate, side by side or one above the other" {
  west = course([(400, 100), (400, 300), (500, 200), (450, 100)])
  east = course([(550, 100), (500, 200), (700, 300), (700, 100)])
  expect sizes_text([west, east]) == "31.25 68.75 | "

  hourglass = course([(400, 100), (500, 200), (400, 400), (600, 400), (500, 200), (600, 100)])
  expect sizes_text([hourglass]) == "25.00 50.00 | "
}

test "a neck that's only a centimeter wide joins two pieces" {
  var hourglass = course([(400, 100), (500, 200), (400, 400), (600, 400), (500, 200), (600, 100)])
  hourglass[4].x += 0.002
  expect sizes_text([hourglass]) == "75.00 | "
}

test "a border that goes out and back along one line divides nothing" {
  west = course([(400, 100), (400, 300), (520, 300), (500, 100)])
  east = course([(500, 100), (520, 300), (600, 300), (600, 100)])
  expect sizes_text([west, east]) == "100.00 | "
}

test "a scrap ends at the sheet's edge, and pieces that only meet beyond it are separate" {
  fork = course([
    (-200, 100), (-200, 400), (100, 400), (100, 300), (-100, 300), (-100, 200), (200, 200),
    (200, 100),
  ])
  expect sizes_text([fork]) == "25.00 50.00 | "
  expect sizes_text([course([(4100, 100), (4100, 50), (4300, 50), (4300, 100)])]) == " | 12.50"
}

test "a scrap's spot is in its middle, unless that's wet and some other spot is dry" {
  square = course([(400, 100), (400, 140), (440, 140), (440, 100)])
  [scrap] =
    find_scraps(Patchwork(without_loops([square])).stranded, :aldermark) else panic("there's one")
  expect scrap.best_spot(_ => false) == Spot { east: 2100, south: 600 }
  expect scrap.best_spot(_ => true) == Spot { east: 2100, south: 600 }
  expect scrap.best_spot(at => at.x < 425.0)?.east == 2150

  island = each(
    Spot { east: 2001, south: 501 },
    Spot { east: 2199, south: 699 },
    Spot { east: 2010, south: 630 },
  )
  expect scrap.best_spot(at => at != island.point()) == island
}

// Just one side of each stretch of the outline is in the scrap. The other isn't that country's
// ground on the wrong bank, or the scrap wouldn't be whole.
fn expect_bounded(scrap: Scrap, survey: Survey) {
  rings = scrap.outline()
  for ring in rings {
    for i in 0..ring.size by 3 {
      (from, to) = (ring[i], ring[(i + 1) % ring.size])
      if from.is_near(to, 0.1) { continue }
      sides = [-1e-7, 1e-7].map(gap => from.toward(to, 0.5) + (to - from).rightward() * gap)
      expect sides.count(side => scrap.holds(side)) == 1
      for side in sides.filter(side => sheet.holds(side)) {
        standing = survey.standing_at(side)
        expect scrap.holds(side) == (standing.is_stranded() and standing.country == scrap.country)
        expect scrap.holds(side) == (rings.count(other => geometry.encloses(other, side)) % 2 == 1)
      }
    }
  }
}

test "an outline runs just between its scrap and other ground" {
  set_time_limit(10m)
  surveys = centuries.surveys(each(1, 25))
  for age in 20..=300 by 40 {
    all = Patchwork(surveys[age]).stranded
    for scrap in Country.all.flat_map(country => find_scraps(all, country)) {
      if scrap.hectares > 0.001 { expect_bounded(scrap, surveys[age]) }
    }
  }
}

// The model reads the map along lines from west to east, 25 cm apart, and joins what overlaps.
const line_gap = 0.05
const line_count = 24_000

data Run { west: F64, east: F64, id: Size }

// For each line, this is where the ring crosses it.
fn add_crossings(edit lines: List<List<(F64, Bool)>>, ring: [Point], is_border: Bool) {
  for corner, a in ring {
    b = ring[(corner + 1) % ring.size]
    [first, last] = [min(a.y, b.y), max(a.y, b.y)].map(
      y => (y / line_gap).to_int_clamped(0, line_count - 1)
    ) else panic("there are two")
    for i in first..=last {
      y = (F64(i) + 0.5) * line_gap
      if (a.y > y) == (b.y > y) { continue }
      lines[i].push((a.x + (b.x - a.x) * (y - a.y) / (b.y - a.y), is_border))
    }
  }
}

fn sizes_by_model(survey: Survey, country: Country) -> List<F64> {
  var lines = List.filled(line_count, List<(F64, Bool)>())
  for ring in survey.border { add_crossings(edit lines, ring, true) }
  add_crossings(edit lines, survey.north_bank(), false)

  var joined = UnionFind(), areas = List<F64>(), above = List<Run>()
  for line in lines {
    var runs = List<Run>(), is_aldermark = false, is_north = false, west = 0.0
    for (x, is_border) in line.sorted_by(crossing => crossing.0) {
      east = min(x, 4200.0)
      if east - west > 1e-6
          and is_aldermark != is_north
          and is_aldermark == (country == :aldermark) {
        for run in above.filter(run => run.west < east and west < run.east) {
          _ = joined.union(run.id, areas.size)
        }

        runs.push(Run { west, east, id: areas.size })
        areas.push((east - west) * line_gap / 400.0)
      }

      if is_border { is_aldermark = not is_aldermark } else { is_north = not is_north }
      west = max(x, 0.0)
    }

    above = runs
  }

  var totals = Map<Size, F64>()
  for id, area in areas { totals.get_or_insert(joined.find(id), 0.0) += area }

  totals.values().sorted_by(size => size)
}

test "a valley's scraps are those that a fine scan of its map finds, to a fiftieth of a hectare" {
  set_time_limit(10m)
  surveys = centuries.surveys(each(1, 2, 25, 1215))
  for age in 11..=300 by 12 {
    for country in Country.all {
      [found, modeled] = [sizes(surveys[age], country), sizes_by_model(surveys[age], country)].map(
        all => all.filter(size => size > 0.1)
      ) else panic("two lists")
      expect found.size == modeled.size
      for i, size in found { expect size.is_near(modeled[i], 0.02) }
    }
  }
}
