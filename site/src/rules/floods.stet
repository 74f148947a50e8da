// The years in which a point on the map is under water.
import ./geometry { Point }
import ./lakes { Lake }
import ./runs { Run, runs_of }
import ./sheet { Year, first_year, last_year }
import ./survey { Survey }

// Its state is that the point is under water.
pub type Flood = Run<Bool>

// Whether the year has a map, and it shows the river or one of these lakes over the point.
pub spec fn is_wet(surveys: [Survey], lakes: [Lake], point: Point, year: Int) -> Bool {
  first_year <= year <= last_year
    and surveys.get(year - first_year) is some(survey)
    and (survey.is_in_river(point) or any lake in lakes { lake.covers(point, year) })
}

pub fn is_under_water(point: Point, survey: Survey, lakes: [Lake], year: Year) -> Bool {
  survey.is_in_river(point) or lakes.any(lake => lake.covers(point, year))
}

// Whether the flood is the whole of an unbroken run of such years.
pub spec fn is_whole_run(flood: Flood, surveys: [Survey], lakes: [Lake], point: Point) -> Bool {
  every year in flood.from..=flood.until { is_wet(surveys, lakes, point, year) }
    and not is_wet(surveys, lakes, point, flood.from - 1)
    and not is_wet(surveys, lakes, point, flood.until + 1)
}

// All of a point's floods, earliest first.
pub fn find_floods(surveys: [Survey], lakes: [Lake], point: Point) -> List<Flood> {
  require surveys.size == sheet.year_count
  claim every flood in result { is_whole_run(flood, surveys, lakes, point) }
  claim every year in first_year..=last_year {
    result.count(flood => flood.covers(year))
      == if is_wet(surveys, lakes, point, year) { 1 } else { 0 }
  }

  is_flooded = List.filled_by(sheet.year_count, age => {
    is_under_water(point, surveys[age], lakes, first_year + age)
  })

  runs_of(is_flooded, first_year).filter(run => run.state)
}
