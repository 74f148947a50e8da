// Puts a year's areas into words. Nothing is rounded before it gets here.
import ./atlas { Atlas }
import ./scraps { Scrap }
import ./sheet { first_year }
import ./survey { Country }

fn whole(hectares: F64) -> Int { hectares.round().to_int() else panic("an area is a number") }

pub fn area_text(hectares: F64) -> Text { "{whole(hectares).with_commas()} ha" }

pub fn size_text(hectares: F64) -> Text {
  if hectares < 1.0 { "under 1 ha" } else { area_text(hectares) }
}

pub fn tally_text(aldermark_gain: F64) -> Text {
  change = aldermark_gain.abs()
  if whole(change) == 0 { return "Neither country has gained land since {first_year}" }
  (winner, loser): (Country, Country) = if aldermark_gain > 0.0 {
    (:aldermark, :serrava)
  } else {
    (:serrava, :aldermark)
  }

  "{winner.title} has gained {area_text(change)} from {loser.title} since {first_year}"
}

pub fn entry_text(atlas: Atlas, scrap: Scrap) -> Text {
  inside = atlas.places_in(scrap).map(index => atlas.places[index])
  title = match inside.min_by(place => (place.kind != :village, place.at.x)) {
    some(place) => "Land round {place.name}"
    none =>
      "Empty land near {atlas.places[scrap.closest(atlas.places.map(place => place.at))].name}"
  }

  "{title}, {area_text(scrap.hectares)}"
}

test size_text {
  0.0  => "under 1 ha"
  0.99 => "under 1 ha"
  1.0  => "1 ha"
  1.5  => "2 ha"
}

test tally_text {
  0.49    => "Neither country has gained land since 1700"
  -0.49   => "Neither country has gained land since 1700"
  0.5     => "Aldermark has gained 1 ha from Serrava since 1700"
  -0.5    => "Serrava has gained 1 ha from Aldermark since 1700"
  -1203.6 => "Serrava has gained 1,204 ha from Aldermark since 1700"
}
