// Everything that's known about one valley. The same number always gives the same valley.
import ./centuries
import ./sheet { Year }
import ./survey { Survey }

pub type Atlas { pub readonly number: u32, pub readonly surveys: List<Survey> }
  claim @surveys.size == sheet.year_count

pub fn Atlas.new(number: u32) -> Atlas {
  surveys = centuries.surveys(number)
  Atlas { number, surveys }
}

pub fn Atlas.survey(self, year: Year) -> read Survey { @surveys[year - sheet.first_year] }
