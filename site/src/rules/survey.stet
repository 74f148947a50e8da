// One year's map of the river and the border, and what it says of any point.
import ./frontier { Frontier }
import ./geometry { Point }
import ./meander

pub table Country | title: Str  | bank: Bank {
  aldermark       | "Aldermark" | :north
  serrava         | "Serrava"   | :south
}

pub type Bank = north | south

pub data Standing { country: Country, bank: Bank }

// Whether the river runs between a place and the rest of its country.
pub fn Standing.is_stranded(self) -> Bool { @bank != @country.bank }

pub type Survey {
  pub readonly frontier: Frontier,
  pub readonly border: List<List<Point>>,
  pub readonly loops: List<List<Point>>,  // These are the beds that the river left in this year.
}
  claim identical(@border, @frontier.border())

pub fn Survey.new(take frontier: Frontier, take loops: List<List<Point>> = []) -> Survey {
  border = frontier.border()
  Survey { frontier, border, loops }
}

pub fn Survey.river(self) -> [Point] { @frontier.river }

// This is the even-odd rule, which is also how the map fills the border with Aldermark's color.
pub fn country_within(border: [List<Point>], point: Point) -> Country {
  if border.sum(ring => geometry.winding(point, ring)) % 2 == 0 { :serrava } else { :aldermark }
}

pub fn bank_of(river: [Point], point: Point) -> Bank {
  if geometry.passes_along(point, river) % 2 == 0 { :south } else { :north }
}

pub fn Survey.bank_at(self, point: Point) -> Bank { bank_of(@river(), point) }

// The outline of the ground that's north of the river.
pub fn Survey.north_bank(self) -> List<Point> { Frontier(@river()).border()[0] }

pub fn Survey.standing_at(self, point: Point) -> Standing {
  Standing { country: country_within(@border, point), bank: @bank_at(point) }
}

pub fn Survey.is_in_river(self, point: Point) -> Bool { meander.covers(@river(), point) }
