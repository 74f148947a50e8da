// The years in which a point on the map is under the river.
import ./geometry { Point }
import ./sheet { Year, first_year, last_year }
import ./survey { Survey }

pub data Flood { from: Year, until: Year } where from <= until

pub fn Flood.covers(self, year: Int) -> Bool { @from <= year <= @until }

// Whether the year has a map, and it shows the point flooded.
pub spec fn is_wet(surveys: [Survey], point: Point, year: Int) -> Bool {
  surveys.get(year - first_year) is some(survey) and survey.is_in_river(point)
}

// Whether the flood is the whole of an unbroken run of such years.
pub spec fn is_whole_run(flood: Flood, surveys: [Survey], point: Point) -> Bool {
  every year in flood.from..=flood.until { is_wet(surveys, point, year) }
    and not is_wet(surveys, point, flood.from - 1)
    and not is_wet(surveys, point, flood.until + 1)
}

// All of a point's floods, earliest first.
pub fn find_floods(surveys: [Survey], point: Point) -> List<Flood> {
  require surveys.size == sheet.year_count
  claim every flood in result { is_whole_run(flood, surveys, point) }
  claim every year in first_year..=last_year {
    result.count(flood => flood.covers(year)) == if is_wet(surveys, point, year) { 1 } else { 0 }
  }

  // The loop goes on for an extra year, to close a flood that lasts to the end.
  var found = List<Flood>(), from = first_year
  for year in first_year..=last_year + 1 {
    invariant first_year <= from <= year and not is_wet(surveys, point, from - 1)
    invariant every rising in from..year { is_wet(surveys, point, rising) }
    invariant every past in first_year..=last_year {
      found.count(flood => flood.covers(past))
        == if past < from and is_wet(surveys, point, past) { 1 } else { 0 }
    }

    if year <= last_year and surveys[year - first_year].is_in_river(point) { continue }
    if from < year { found.push(Flood { from, until: year - 1 }) }
    from = year + 1
  }

  found
}
