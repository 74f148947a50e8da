// The points whose country, bank and floods can be told.
import ./geometry { Point }
import ./lakes { Lake }
import ./places { Place }
import ./story { Story }

pub type Locality = place(Place) | spot(at: Point, story: Story)

pub fn Locality.at(self) -> Point {
  match self {
    :place(place) => place.at
    :spot(at, _) => at
  }
}

pub fn Locality.story(self) -> read Story {
  match self {
    :place(place) => place.story
    :spot(_, story) => story
  }
}

pub fn Locality.noun(self) -> Str {
  if self is :place(place) { place.kind.name } else { "spot" }
}

// Only the river floods a farm or a village, since none is built where a lake will be.
pub fn Locality.flooding_lakes(self, all: [Lake]) -> [Lake] {
  if self is :spot(..) { all } else { all[..0] }
}
