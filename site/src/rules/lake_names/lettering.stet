// The sizes of the map's signs and names. Those of the type are as map.css has them.
import ../geometry { Point }
import ../meander { plain_reach }
import ../places { Place }
import ../sheet
import ../signs { Footing }
import ../sites { Kind }
import ../survey { Country }
import ./ink { Ink }

data Typeface { size: F64, spacing: F64 = 0.0, stretch: F64 }

// A lake's name is drawn to the width that's worked out here, whatever the font. The others
// aren't, so their `stretch` allows for the widest of the page's fonts.
const lake_type = Typeface { size: 14.5, spacing: 0.6, stretch: 1.0 }
const farm_type = Typeface { size: 14.0, stretch: 1.18 }
const village_type = Typeface { size: 18.0, spacing: 0.6, stretch: 1.32 }
const country_type = Typeface { size: 27.0, spacing: 11.0, stretch: 1.18 }

const half_name_height = 6.0
const halo_stroke = 1.4

// These are roughly the widths of Times.
table ems(letter: Char) -> F64 {
  ' ' or 'i' or 'j' or 'l' or '’' => 0.27
  'f' or 'r' or 's' or 't' or 'I' => 0.34
  'm' or 'w'                      => 0.75
  'M' or 'W'                      => 0.92
  'A'..='Z'                       => 0.66
  else                            => 0.48
}

fn Typeface.width(self, words: Str) -> F64 {
  var total = 0.0
  for letter in words.chars { total += @size * @stretch * ems(letter) + @spacing }

  total
}

// The bar is a little longer than the words, since its ends are round.
fn Typeface.ink(self, words: Str, middle: Point) -> Ink {
  ink.bar(middle, Point(@width(words) / 2.0 + 0.2 * @size, 0.57 * @size))
}

pub fn lake_name_width(name: Str) -> F64 { lake_type.width(name) }

// Where a country's name is written. That's at the edge of the plain, which the border never
// passes.
pub fn country_name_points(country: Country) -> List<Point> {
  y = if country.bank == :north { sheet.middle - plain_reach } else { sheet.middle + plain_reach }
  [1.0, 3.0, 5.0].map(sixths => Point(sheet.width * sixths / 6.0, y))
}

pub fn country_names() -> List<Ink> {
  Country.all.flat_map(country => {
    country_name_points(country).map(at => country_type.ink(country.title.upper_ascii(), at))
  })
}

pub fn halo_radius(kind: Kind) -> F64 {
  if kind == :farm { 11.0 } else { 20.0 }
}

// A village's houses can overhang its site, so its ripples spread farther, to show round them.
pub fn ripples_reach(kind: Kind) -> Point {
  if kind == :farm { Point(9.0, 6.0) } else { Point(15.0, 10.0) }
}

// A name goes below its sign, or above if it would hide the ripples.
pub fn name_y(kind: Kind, ripples_at: Point?) -> F64 {
  below = if kind == :farm { 17.0 } else { 29.0 }
  is_in_the_way = ripples_at is some(at) and at.y + ripples_reach(kind).y > below - half_name_height
  if is_in_the_way { -below } else { below }
}

// A place's sign, its name while it isn't ringed, and any ripples.
pub fn place_inks(place: Place, footing: Footing) -> List<Ink> {
  (sign, ripples_at) = (footing.sign_at(place.at), footing.ripples_from_sign(place.at))
  typeface = if place.kind == :farm { farm_type } else { village_type }
  var inks: List<Ink> = [
    Ink([sign, sign], halo_radius(place.kind) + halo_stroke / 2.0),
    typeface.ink(place.name, sign + Point(0.0, name_y(place.kind, ripples_at))),
  ]

  if ripples_at is not none { inks.push(ink.bar(place.at, ripples_reach(place.kind))) }
  inks
}

// How far those can reach each way from the site, in any year.
pub fn place_range(place: Place) -> Point {
  var most = place.at
  for part in place_inks(place, :dry_site) {
    most = Point(max(most.x, part.southeast.x), max(most.y, part.southeast.y))
  }

  most - place.at + Point(signs.reach, signs.reach)
}
