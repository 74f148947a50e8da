// The measures that the map is drawn to, and that the rules have to allow for. Those of the type,
// the shores and the halos are as map.css has them. A farm's and a village's are in kinds.stet.
import ./geometry { Point }
import ./meander { plain_reach, river_width }
import ./sheet
import ./survey { Country }

// A path's numbers are rounded to this many steps in a unit, by paths.rounded.
pub const steps_per_unit = 100.0

// That can move both a point and a line by most of a step. So a rule leaves this much to spare, to
// be true of the drawing too.
pub const rounding = 2.0 / steps_per_unit

// These are the widths of the lines that are drawn round the water, outside it.
const bank_line = 0.8
pub const shore_line = 0.4
pub const river_with_banks = river_width + 2.0 * bank_line

pub const halo_stroke = 1.4

pub data Typeface { size: F64, spacing: F64 = 0.0, stretch: F64 }

// A lake's name is drawn to the width that's worked out here, whatever the font. The others
// aren't, so their `stretch` allows for the widest of the page's fonts.
pub const lake_type = Typeface { size: 14.5, spacing: 0.6, stretch: 1.0 }
pub const farm_type = Typeface { size: 14.0, stretch: 1.18 }
pub const village_type = Typeface { size: 18.0, spacing: 0.6, stretch: 1.32 }
pub const country_type = Typeface { size: 27.0, spacing: 11.0, stretch: 1.18 }

// These are roughly the widths of Times.
table ems(letter: Char) -> F64 {
  ' ' or 'i' or 'j' or 'l' or '’' => 0.27
  'f' or 'r' or 's' or 't' or 'I' => 0.34
  'm' or 'w'                      => 0.75
  'M' or 'W'                      => 0.92
  'A'..='Z'                       => 0.66
  else                            => 0.48
}

pub fn Typeface.width(self, words: Str) -> F64 {
  var total = 0.0
  for letter in words.chars { total += @size * @stretch * ems(letter) + @spacing }

  total
}

// Where a country's name is written. That's at the edge of the plain, which the border never
// passes.
pub fn country_name_points(country: Country) -> List<Point> {
  y = if country.bank == :north { sheet.middle - plain_reach } else { sheet.middle + plain_reach }
  [1.0, 3.0, 5.0].map(sixths => Point(sheet.width * sixths / 6.0, y))
}
