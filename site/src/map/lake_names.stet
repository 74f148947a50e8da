// Where the lakes' names are written.
import ../rules/atlas { Atlas }
import ../rules/geometry { Point }
import ../rules/lakes { Lake }
import ../rules/meander { plain_reach }
import ../rules/sheet
import ../rules/survey { Country }
import ./engraving

// These allow for the widest of the page's fonts.
const letter_width = 8.0
const half_height = 11.0
const country_name_reach = Point(145.0, 16.0)

// The line for each lake. A name keeps the room that the farms left for it, unless it can't be read
// there.
pub fn lines(atlas: Atlas) -> List<List<Point>> {
  var chosen = atlas.lakes.map(lake => lake.name_line())
  for index, lake in atlas.lakes {
    if is_legible(letters(lake.name, chosen[index])) { continue }
    var taken = List<Point>()
    for i, other in atlas.lakes {
      if i != index { taken += letters(other.name, chosen[i]) }
    }

    chosen[index] = best_other_line(lake, taken, atlas)
  }

  chosen
}

fn best_other_line(lake: Lake, taken: [Point], atlas: Atlas) -> List<Point> {
  water = lake.deepest_shown()
  along_shore = lake.lines_beside()
    .filter(line => has_room(lake.name, line) and is_legible(letters(lake.name, line)))
  (along_shore + level_lines(lake.name, water)).min_by(line => {
    middles = letters(lake.name, line)
    water.distance(middles[middles.size / 2]) + clutter(middles, lake, taken, atlas)
  }) else panic("there are always level lines")
}

// Whether the letters are all on the sheet, and clear of the countries' names.
fn is_legible(middles: [Point]) -> Bool {
  reach = country_name_reach + Point(half_height, half_height)
  country_names = Country.all.flat_map(engraving.name_spots)
  middles.all(at => {
    sheet.holds(at, margin: half_height)
      and country_names.all(
        name => (name.x - at.x).abs() > reach.x or (name.y - at.y).abs() > reach.y
      )
  })
}

fn width_of(name: Str) -> F64 { letter_width * F64(name.char_count()) }

fn has_room(name: Str, line: [Point]) -> Bool {
  geometry.length(line) >= width_of(name) and lakes.straightness(line) > 0.85
}

// The middle of each letter, when the name is centered on the line.
fn letters(name: Str, line: [Point]) -> List<Point> {
  start = (geometry.length(line) - width_of(name)) / 2.0
  List.filled_by(name.char_count(), i => point_along(line, start + letter_width * (F64(i) + 0.5)))
}

fn point_along(line: [Point], distance: F64) -> Point {
  var left = distance, end = 1
  while end < line.size - 1 and left > line[end - 1].distance(line[end]) {
    left -= line[end - 1].distance(line[end])
    end += 1
  }

  line[end - 1].toward(line[end], left / line[end - 1].distance(line[end]))
}

// Lines above and below the water, for a lake that has too little shore on the sheet. They're drawn
// in from its edges, and from the countries' names at the edges of the plain.
fn level_lines(name: Str, water: Point) -> List<List<Point>> {
  half = width_of(name) / 2.0 + half_height
  x = water.x.clamp(half, sheet.width - half)
  reach = plain_reach - country_name_reach.y - 2.0 * half_height
  [-24.0, 24.0, -48.0, 48.0].map(drop => {
    y = (water.y + drop).clamp(sheet.middle - reach, sheet.middle + reach)
    line: List<Point> = [Point(x - half, y), Point(x + half, y)]
    line
  })
}

// How much farther from its water a name would go, to be clear of what these letters run into.
fn clutter(middles: [Point], lake: Lake, taken: [Point], atlas: Atlas) -> F64 {
  on_words = middles.count(at => {
    taken.any(letter => letter.is_near(at, 16.0))
      or atlas.places.any(place => place.at.is_near(at, place.kind.room))
  })

  on_ways = middles.count(at => {
    atlas.roads.any(road => road.is_near(at, 8.0))
      or geometry.is_within(at, 16.0, lake.bed)
      or geometry.is_within(at, 20.0, atlas.survey(lake.formed).river())
  })

  40.0 * F64(on_words) + 20.0 * F64(on_ways)
}
