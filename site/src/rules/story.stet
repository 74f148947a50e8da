// The history of a point on the map, as the runs of years in which nothing changed for it.
import ./geometry { Point }
import ./sheet { Year, first_year, last_year }
import ./survey { Country, Standing, Survey }

pub data Chapter { from: Year, until: Year, standing: Standing } where from <= until

pub fn Chapter.covers(self, year: Int) -> Bool { @from <= year <= @until }
pub fn Chapter.length(self) -> Int { @until - @from + 1 }

pub type Story { pub readonly chapters: List<Chapter> }
  // Each year is in exactly one chapter, so it has exactly one country.
  claim every year in first_year..=last_year {
    @chapters.count(chapter => chapter.covers(year)) == 1
  }
  // The chapters are in order, and each tells of a change.
  claim every i in 1..@chapters.size { follows(@chapters[i - 1], @chapters[i]) }

fn follows(before: Chapter, after: Chapter) -> Bool {
  after.from == before.until + 1 and after.standing != before.standing
}

// Whether each year of the chapter is as that year's map shows it.
pub spec fn is_true_to(chapter: Chapter, surveys: [Survey], point: Point) -> Bool {
  every year in chapter.from..=chapter.until {
    surveys.get(year - first_year) is some(survey) and survey.standing_at(point) == chapter.standing
  }
}

pub fn Story.new(surveys: [Survey], point: Point) -> Story {
  require surveys.size == sheet.year_count
  claim every chapter in result.chapters { is_true_to(chapter, surveys, point) }

  Story.of(surveys.map(survey => survey.standing_at(point)))
}

// The story of something that had these standings, one for each year.
pub fn Story.of(standings: [Standing]) -> Story {
  require standings.size == sheet.year_count
  claim every chapter in result.chapters {
    every year in chapter.from..=chapter.until { standings[year - first_year] == chapter.standing }
  }

  var chapters = List<Chapter>(), from = first_year
  for year in first_year..=last_year {
    standing = standings[year - first_year]
    if year == last_year or standings[year + 1 - first_year] != standing {
      chapters.push(Chapter { from, until: year, standing })
      from = year + 1
    }
  }

  Story { chapters }
}

pub fn Story.standing_in(self, year: Year) -> Standing {
  claim every chapter in @chapters {
    if chapter.covers(year) { result == chapter.standing }
  }

  found =
    @chapters.first_where(chapter => chapter.covers(year)) else panic("each year has a chapter")
  found.standing
}

pub fn Story.changes_of_country(self) -> Int {
  var changes = 0
  for i in 1..@chapters.size {
    if @chapters[i].standing.country != @chapters[i - 1].standing.country { changes += 1 }
  }

  changes
}

pub fn Story.years_in(self, country: Country) -> Int {
  @chapters.filter(chapter => chapter.standing.country == country).sum(chapter => chapter.length())
}

pub fn Story.years_stranded(self) -> Int {
  @chapters.filter(chapter => chapter.standing.is_stranded()).sum(chapter => chapter.length())
}

// The best year in which to see the place. That's in the middle of its longest stranding, if it has
// one.
pub fn Story.highlight(self) -> Year {
  best = @chapters.max_by(chapter => (chapter.standing.is_stranded(), chapter.length()))
    else panic("each year has a chapter")
  (best.from + best.until) / 2
}
