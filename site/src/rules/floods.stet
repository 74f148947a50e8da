// The years in which a point on the map is under the river.
import ./geometry { Point }
import ./sheet { Year, first_year }
import ./survey { Survey }

pub data Flood { from: Year, until: Year } where from <= until

pub fn Flood.covers(self, year: Int) -> Bool { @from <= year <= @until }

// Whether the year has a map, and it shows the point flooded.
pub spec fn is_wet(surveys: [Survey], point: Point, year: Int) -> Bool {
  surveys.get(year - first_year) is some(survey) and survey.is_in_river(point)
}

// Whether the flood is the whole of an unbroken run of such years.
pub spec fn is_whole_run(flood: Flood, surveys: [Survey], point: Point) -> Bool {
  every year in flood.from..=flood.until { is_wet(surveys, point, year) }
    and not is_wet(surveys, point, flood.from - 1)
    and not is_wet(surveys, point, flood.until + 1)
}
