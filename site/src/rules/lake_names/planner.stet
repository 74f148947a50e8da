// Where the lakes' names are written in each year. The whole of the three centuries is planned at
// once, with hindsight, so that a name stays put for as long as it can.
//
// This file searches, and the others in its folder say what it can choose from and what's allowed.
//
// - A position for a name is a Label, from labels.stet. The curved ones are on the lines in
//   shore_lines.stet, and are tried first. The straight ones come in bundles, from cells.stet.
// - A year's Scene, from scenes.stet, has its water and the names that are written so far. It
//   refuses a label that breaks one of its claims, so those hold whatever the search does.
// - The farms and villages aren't in a Scene. This file keeps a name clear of the room that
//   lettering.stet measures for them, and that's only tested.
// - All of them compare shapes as Inks, from ink.stet.
//
// map/water.stet draws the labels that come out.
import ../atlas { Atlas }
import ../drawing
import ../geometry { Point }
import ../lakes { Lake }
import ../sheet { Year, first_year, last_year }
import ../signs { Footing }
import ./cells { Cell }
import ./ink { Ink }
import ./labels { Footprint, Label }
import ./lettering
import ./scenes { Scene }
import ./shore_lines

// A position that lasts this long is good enough. One that's brief is worth a closer search.
const settled_years = 36
const brief_years = 12

// The middle of a curved name is a matter of opinion, so it's given this margin.
const curve_margin = 6.0

// A name would rather go this much farther from the deep water than cross a road.
const road_detour = 60.0

// Straight positions are first tried on this grid, at these slants, and then on finer ones.
const grid = 4.0
const slants = [0.0, -15.0, 15.0, -30.0, 30.0, -45.0, 45.0, -60.0, 60.0, -75.0, 75.0, -90.0]
const refinements = 3

// For each year, the label of each lake. That's none if it has no water, or its name has no room.
pub fn plan(atlas: Atlas) -> List<List<Label?>> {
  var planner = Planner(atlas)

  // The oldest lakes choose first, since they have the least water to be by.
  for index in 0..atlas.lakes.size { planner.name_lake(index) }

  planner.scenes.map(scene => scene.labels)
}

type Planner {
  atlas: read Atlas,
  scenes: List<Scene>,
  ranges: List<Point>,  // These say how far from its site each place can be drawn.
  // Finding every flooded sign in every year would be slow, so this only has those that mattered.
  place_inks: Map<(Size, Year), List<Ink>> = Map(),
}

fn Planner.new(atlas: Atlas) -> Planner {
  Planner {
    atlas,
    scenes: List.filled_by(
      sheet.year_count,
      age => Scene(atlas.surveys[age].river(), atlas.lakes, first_year + age),
    ),
    ranges: atlas.places.map(lettering.place_range),
  }
}

// A search for a lake's next position, in the years before it has `dried`. The best so far has room
// in each year from `from` to just before `until`.
data Search { lake: Size, from: Int, until: Int, dried: Int, best: Label? = none }

fn Search.lasts(self, years: Int) -> Bool { @until >= min(@from + years, @dried) }

fn Planner.name_lake(edit self, index: Size) {
  lake = @atlas.lakes[index]
  width = drawing.lake_type.width(lake.name)
  curved = shore_labels(lake, width, @atlas)
  var year: Int = lake.formed, dried: Int = lake.formed
  while dried <= last_year and not @scenes[dried - first_year].shores[index].is_empty() {
    dried += 1
  }

  while year < dried {
    var search = Search { lake: index, from: year, until: year, dried }
    for label in curved {
      if not search.lasts(settled_years) { @consider(edit search, label) }
    }

    if not search.lasts(settled_years) { @search_straight(edit search, width) }
    if search.best is some(label) {
      while year < dried
          and @is_clear_of_places(label.footprint.ink, year)
          and @scenes[year - first_year].write(index, label) {
        year += 1
      }
    } else {
      year += 1
    }
  }
}

// The positions along a lake's shores, best first. The best is the one that the farms left room
// for.
fn shore_labels(lake: Lake, width: F64, atlas: Atlas) -> List<Label> {
  deepest = lake.deepest_shown()
  others = shore_lines.all(lake).filter_map(line => Label.along(line, width, curve_margin))
  [shore_lines.reserved(lake)].filter_map(line => Label.along(line, width, curve_margin))
    + others.sorted_by(label => {
      Footprint { ink, middle, .. } = label.footprint
      is_on_road = atlas.roads.any(road => ink.line.any(at => road.is_near(at, ink.reach)))
      deepest.distance(middle) + if is_on_road { road_detour } else { 0.0 }
    })
}

// Tries level positions first, and then steeper ones. If none lasts, it splits each cell that may
// yet hold a better one.
fn Planner.search_straight(edit self, edit search: Search, width: F64) {
  middles = @middles_with_room(search)
  var untried = slants.flat_map(degrees => {
    middles.map(middle => Cell { middle, side: grid, degrees, spread: 180.0 / F64(slants.size) })
  })

  for round in 0..=refinements {
    var hopeful = List<Cell>()
    for cell in untried {
      if search.lasts(if round == 0 { settled_years } else { brief_years }) { return }
      if not @has_room(search.lake, cell.core(width), search.until) { continue }
      @consider(edit search, cell.label(width))
      hopeful.push(cell)
    }

    if search.lasts(brief_years) or round == refinements { return }
    untried = hopeful
      .filter(cell => @room_until(search, cell.core(width)) > search.until)
      .flat_map(cell => cell.eighths())
  }
}

// The squares of the grid that could hold the middle of the name, nearest to the water first.
fn Planner.middles_with_room(edit self, search: Search) -> List<Point> {
  shores = copy @scenes[search.from - first_year].shores[search.lake]
  area = Ink(shores.flat_map(shore => shore.line), scenes.farthest)
  var found = List<Point>()
  for y in grid_lines(area.northwest.y, area.southeast.y, sheet.height) {
    for x in grid_lines(area.northwest.x, area.southeast.x, sheet.width) {
      hub = cells.hub(Point(x, y), grid)
      if [search.until, search.from].all(year => @has_room(search.lake, hub, year)) {
        found.push(hub.middle)
      }
    }
  }

  found.sorted_by(middle => scenes.distance(shores, middle))
}

// The lines of the grid that span the part of a range that's between 0 and the sheet's far edge.
fn grid_lines(from: F64, to: F64, edge: F64) -> List<F64> {
  var lines: List<F64> = [max(from, 0.0)]
  while lines[lines.size - 1] < min(to, edge) { lines.push(lines[lines.size - 1] + grid) }

  lines
}

fn Planner.consider(edit self, edit search: Search, label: Label) {
  // Most positions fail in the year that the best one does, so that's tried first.
  if not @has_room(search.lake, label.footprint, search.until) { return }
  until = @room_until(search, label.footprint)
  if until > search.until { search = Search { ..search, until, best: label } }
}

// The first year in which the name has no room, looking no further than the search cares.
fn Planner.room_until(edit self, search: Search, name: Footprint) -> Int {
  end = min(search.from + settled_years, search.dried)
  for year in search.from..end {
    if not @has_room(search.lake, name, year) { return year }
  }

  end
}

// A name has room where the year's scene allows it, and no farm or village is in the way.
fn Planner.has_room(edit self, lake: Size, name: Footprint, year: Year) -> Bool {
  @scenes[year - first_year].allows(lake, name) and @is_clear_of_places(name.ink, year)
}

fn Planner.is_clear_of_places(edit self, name: Ink, year: Year) -> Bool {
  for index, place in @atlas.places {
    if not name.box_meets(place.at - @ranges[index], place.at + @ranges[index], 0.0) { continue }
    if not @place_inks.has((index, year)) {
      @place_inks[(index, year)] = lettering.place_inks(place, @footing(index, year))
    }

    if @place_inks[(index, year)].any(part => name.touches(part)) { return false }
  }

  true
}

// The atlas looks along all of the river, so it's only asked about a site that may be in it.
fn Planner.footing(self, place: Size, year: Year) -> Footing {
  may_be_flooded = @scenes[year - first_year].has_river_at(@atlas.places[place].at)
  if may_be_flooded { @atlas.footing(place, year) } else { :dry_site }
}
