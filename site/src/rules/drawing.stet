// The measures that the map is drawn to, and that the rules have to allow for. Those of the type,
// the shores and the halos are as map.css has them. A farm's and a village's are in kinds.stet.
import ./geometry { Point }
import ./meander { plain_reach }
import ./sheet
import ./survey { Country }

pub const halo_stroke = 1.4

pub data Typeface { size: F64, spacing: F64 = 0.0, stretch: F64 }

// A lake's name is drawn to the width that's worked out here, whatever the font. The others
// aren't, so their `stretch` allows for the widest of the page's fonts.
pub const lake_type = Typeface { size: 14.5, spacing: 0.6, stretch: 1.0 }
pub const farm_type = Typeface { size: 14.0, stretch: 1.18 }
pub const village_type = Typeface { size: 18.0, spacing: 0.6, stretch: 1.32 }
pub const country_type = Typeface { size: 27.0, spacing: 11.0, stretch: 1.18 }

// These are roughly the widths of Times.
table ems(letter: Char) -> F64 {
  ' ' or 'i' or 'j' or 'l' or '’' => 0.27
  'f' or 'r' or 's' or 't' or 'I' => 0.34
  'm' or 'w'                      => 0.75
  'M' or 'W'                      => 0.92
  'A'..='Z'                       => 0.66
  else                            => 0.48
}

pub fn Typeface.width(self, words: Str) -> F64 {
  var total = 0.0
  for letter in words.chars { total += @size * @stretch * ems(letter) + @spacing }

  total
}

// Where a country's name is written. That's at the edge of the plain, which the border never
// passes.
pub fn country_name_points(country: Country) -> List<Point> {
  y = if country.bank == :north { sheet.middle - plain_reach } else { sheet.middle + plain_reach }
  [1.0, 3.0, 5.0].map(sixths => Point(sheet.width * sixths / 6.0, y))
}
