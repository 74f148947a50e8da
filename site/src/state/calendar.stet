// The year that the atlas is open at.
import ../rules/sheet { Year, first_year, last_year }

pub var year: Year = 1900

pub fn turn_to(wanted: Int) { @year = wanted.clamp(first_year, last_year) }
