// The history of a point on the map, as the runs of years in which nothing changed for it.
import ./geometry { Point }
import ./runs { Run, runs_of }
import ./sheet { Year, first_year, last_year }
import ./survey { Country, Standing, Survey }

pub type Chapter = Run<Standing>

pub type Story { pub readonly chapters: List<Chapter> }
  // Each year is in exactly one chapter, so it has exactly one country.
  claim every year in first_year..=last_year {
    @chapters.count(chapter => chapter.covers(year)) == 1
  }
  // The chapters are in order, and each tells of a change.
  claim every i in 1..@chapters.size { follows(@chapters[i - 1], @chapters[i]) }

fn follows(before: Chapter, after: Chapter) -> Bool {
  after.from == before.until + 1 and after.state != before.state
}

// Whether each year of the chapter is as that year's map shows it.
pub spec fn is_true_to(chapter: Chapter, surveys: [Survey], point: Point) -> Bool {
  every year in chapter.from..=chapter.until {
    surveys.get(year - first_year) is some(survey) and survey.standing_at(point) == chapter.state
  }
}

pub fn Story.new(surveys: [Survey], point: Point) -> Story {
  require surveys.size == sheet.year_count
  claim every chapter in result.chapters { is_true_to(chapter, surveys, point) }

  Story.of(surveys.map(survey => survey.standing_at(point)))
}

// The story of something that had these standings, one for each year.
pub fn Story.of(standings: [Standing]) -> Story {
  require standings.size == sheet.year_count
  claim every chapter in result.chapters {
    every year in chapter.from..=chapter.until { standings[year - first_year] == chapter.state }
  }

  Story { chapters: runs_of(standings, first_year) }
}

pub fn Story.standing_in(self, year: Year) -> Standing {
  claim every chapter in @chapters {
    if chapter.covers(year) { result == chapter.state }
  }

  found =
    @chapters.first_where(chapter => chapter.covers(year)) else panic("each year has a chapter")
  found.state
}

pub fn Story.changes_of_country(self) -> Int {
  var changes = 0
  for i in 1..@chapters.size {
    if @chapters[i].state.country != @chapters[i - 1].state.country { changes += 1 }
  }

  changes
}

pub fn Story.years_in(self, country: Country) -> Int {
  @chapters.filter(chapter => chapter.state.country == country).sum(chapter => chapter.length())
}

pub fn Story.years_stranded(self) -> Int {
  @chapters.filter(chapter => chapter.state.is_stranded()).sum(chapter => chapter.length())
}

// The best year in which to see the place. That's in the middle of its longest stranding, if it has
// one.
pub fn Story.highlight(self) -> Year {
  best = @chapters.max_by(chapter => (chapter.state.is_stranded(), chapter.length()))
    else panic("each year has a chapter")
  (best.from + best.until) / 2
}
