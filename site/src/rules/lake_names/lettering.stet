// The room that the countries' names and the places' signs and names take up.
import ../drawing { Typeface, country_type, halo_stroke }
import ../geometry { Point }
import ../places { Place }
import ../signs { Footing }
import ../survey { Country }
import ./ink { Ink }

// The bar is a little longer than the words, since its ends are round.
fn ink_of(words: Str, typeface: Typeface, middle: Point) -> Ink {
  ink.bar(middle, Point(typeface.width(words) / 2.0 + 0.2 * typeface.size, 0.57 * typeface.size))
}

pub fn country_names() -> List<Ink> {
  Country.all.flat_map(country => {
    title = country.title.upper_ascii()
    drawing.country_name_points(country).map(at => ink_of(title, country_type, at))
  })
}

// A place's sign, its name while it isn't ringed, and any ripples.
pub fn place_inks(place: Place, footing: Footing) -> List<Ink> {
  (sign, ripples_at) = (footing.sign_at(place.at), footing.ripples_from_sign(place.at))
  var inks: List<Ink> = [
    Ink([sign, sign], place.kind.halo + halo_stroke / 2.0),
    ink_of(place.name, place.kind.typeface, sign + Point(0.0, place.kind.name_y(ripples_at))),
  ]

  if ripples_at is not none { inks.push(ink.bar(place.at, place.kind.ripples)) }
  inks
}

// How far those can reach each way from the site, in any year.
pub fn place_range(place: Place) -> Point {
  var most = place.at
  for part in place_inks(place, :dry_site) {
    most = Point(max(most.x, part.southeast.x), max(most.y, part.southeast.y))
  }

  most - place.at + Point(signs.reach, signs.reach)
}
