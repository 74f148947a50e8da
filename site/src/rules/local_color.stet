// The anecdotes in a place's story. They're invented, and say nothing that the map could
// contradict.
import ./kinds { Kind }
import ./places { Place }
import ./survey { Country }

type Occasion = changed_country | stranded | rejoined

// Each family's name, as the clerks of Aldermark and of Serrava write it.
const families: List<(Text, Text)> = [
  ("Smith", "Ferraro"), ("Miller", "Molinari"), ("Fisher", "Pescatore"), ("Shepherd", "Pastore"),
  ("Cooper", "Bottaio"), ("Weaver", "Tessitore"), ("Little", "Piccolo"), ("White", "Bianchi"),
  ("Carter", "Carraro"), ("Baker", "Fornaro"), ("Fox", "Volpi"), ("Goodman", "Bonomo"),
  ("Taylor", "Sartori"), ("Marsh", "Paludi"), ("Wells", "Pozzi"), ("Long", "Longhi"),
  ("Bishop", "Vescovi"), ("Nightingale", "Rossignolo"), ("Wood", "Boschi"),
]

table coins(country: Country) -> Str {
  :aldermark => "crowns"
  :serrava   => "florins"
}

table ruler(country: Country) -> Str {
  :aldermark => "the King"
  :serrava   => "the Doge"
}

// A number that picks this place's anecdotes, so that they're the same at each reading.
fn lot(place: Place) -> Int { place.name.bytes.sum(byte => Int(byte)) }

fn surname(place: Place, country: Country) -> Text {
  (northern, southern) = families[lot(place) % families.size]
  if country == :aldermark { northern } else { southern }
}

pub fn founding(place: Place) -> Text {
  country = place.story.chapters[0].state.country
  produce = ["geese", "barley", "eels", "flax", "plums", "honey", "cheese"][lot(place) % 7]
  match place.kind {
    :farm => "The {surname(place, country)} family pays its rent in {produce}."
    :village => "Its market is known for {produce}."
  }
}

// How the people took the change that begins this chapter.
pub fn aftermath(place: Place, index: Int) -> Text {
  (was, now) = (place.story.chapters[index - 1].state, place.story.chapters[index].state)
  occasion: Occasion = if now.country != was.country {
    :changed_country
  } else if now.is_stranded() {
    :stranded
  } else {
    :rejoined
  }

  choices = anecdotes(place.kind, occasion, now.country, surname(place, now.country))
  choices[(lot(place) + index) % choices.size]
}

fn anecdotes(kind: Kind, occasion: Occasion, country: Country, family: Str) -> List<Text> {
  match (kind, occasion) {
    (:farm, :changed_country) => [
      "A new clerk enters the family in his register as {family}.",
      "The tax collector arrives by boat, and wants {coins(country)}.",
      "A portrait of {ruler(country)} is hung, with the old one kept behind it.",
      "Grandmother refuses to answer to the name of {family}.",
      "Two brothers, born in one bed, are called up by different armies.",
    ]
    (:farm, :stranded) => [
      "The milk now goes to market by rowing boat.",
      "The nearest shop that takes {coins(country)} is across the water.",
      "The {family} family begins to buy far more tobacco than it smokes.",
      "The postman comes on Thursdays, if the water is low.",
      "The hens lay abroad, and the eggs have to be declared.",
    ]
    (:farm, :rejoined) => [
      "The {family} family puts its rowing boat up for sale.",
      "The tobacco trade falls off sharply.",
      "The tax collector remembers the address.",
    ]
    (:village, :changed_country) => [
      "The inn is renamed for {ruler(country)}, by turning its sign round.",
      "The schoolmaster keeps one lesson ahead in the new language.",
      "Prices are chalked up in {coins(country)}, and all rounded upward.",
    ]
    (:village, :stranded) => [
      "It soon has three inns, and no constable.",
      "The church clock goes on keeping the time of {country.title}.",
      "A petition for a bridge is sent to {ruler(country)}, who mislays it.",
    ]
    (:village, :rejoined) => [
      "The bells are rung, though not by the smugglers.",
      "The ferryman is voted a pension.",
    ]
  }
}
