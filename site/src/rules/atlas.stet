// Everything that's known about one valley. The same number always gives the same valley.
import random
import ./centuries
import ./lakes { Lake, find_lakes }
import ./sheet { Year }
import ./survey { Survey }

pub type Atlas {
  pub readonly number: u32,
  pub readonly surveys: List<Survey>,
  pub readonly lakes: List<Lake>,
}
  claim @surveys.size == sheet.year_count

pub fn Atlas.new(number: u32) -> Atlas {
  surveys = centuries.surveys(number)
  var rng = random.stream(number, 1)
  lakes = find_lakes(surveys, edit rng)
  Atlas { number, surveys, lakes }
}

pub fn Atlas.survey(self, year: Year) -> read Survey { @surveys[year - sheet.first_year] }
