// The farms and villages. Each is a single point, its hearth, so the border can never divide one.
import random
import ./geometry { Point }
import ./kinds { Kind }
import ./names { Deck }
import ./sheet { Year, first_year }
import ./sites { Site }
import ./story { Story, is_true_to }
import ./survey { Country, Survey }

pub data Place { key name: Text, kind: Kind, at: Point, story: Story }

pub spec fn matches_map(place: Place, surveys: [Survey]) -> Bool {
  every chapter in place.story.chapters { is_true_to(chapter, surveys, place.at) }
}

pub proof fn reads_as_mapped(place: Place, surveys: [Survey], year: Year) {
  require matches_map(place, surveys)
  claim surveys.get(year - first_year) is some(survey)
    and survey.standing_at(place.at) == place.story.standing_in(year)

  prove place.story.chapters.count(chapter => chapter.covers(year)) == 1

  if place.story.chapters.first_where(chapter => chapter.covers(year)) is some(chapter) {
    prove is_true_to(chapter, surveys, place.at)
  }
}

// Each place is named in the language of the country that it starts in.
pub fn settle(sites: [Site], surveys: [Survey], edit rng: random.Rng) -> List<Place> {
  claim result.size == sites.size
  claim every place in result { matches_map(place, surveys) }

  var farms = Country.all.map(country => Deck(names.farms(country), edit rng))
  var villages = Country.all.map(country => Deck(names.villages(country), edit rng))
  var places = List<Place>()
  for site in sites {
    founder = Int(surveys[0].standing_at(site.at).country)
    name = match site.kind {
      :farm => farms[founder].draw()
      :village => villages[founder].draw()
    }

    places.push(Place { name, kind: site.kind, at: site.at, story: Story(surveys, site.at) })
  }

  places
}
