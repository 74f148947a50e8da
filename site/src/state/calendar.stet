// The year that the atlas is open at.
import ../rules/sheet { Year, first_year, last_year }

pub const opening_year: Year = 1900
const years_per_second = 12.0

pub var year = opening_year
pub var is_playing = false

pub fn pause() { @is_playing = false }

// Choosing a year stops the clock, so that it doesn't run on from under the reader.
pub fn turn_to(wanted: Int) {
  pause()
  @year = wanted.clamp(first_year, last_year)
}

pub fn turn_by(years: Int) { turn_to(@year + years) }

pub fn play_from_start() {
  @year = first_year
  @is_playing = true
}

pub fn play_or_pause() {
  if @year == last_year { play_from_start() } else { @is_playing = not @is_playing }
}

task play {
  run while @is_playing

  var last_frame = await Window.next_frame(), years_due = 0.0
  while @year < last_year {
    now = await Window.next_frame()

    // A hidden tab gets no frames, and shouldn't skip a century when it's shown again.
    years_due += min(now - last_frame, 250.0) / 1000.0 * years_per_second
    last_frame = now
    @year = min(@year + years_due.floor().to_int_clamped(0, sheet.year_count), last_year)
    years_due -= years_due.floor()
  }

  pause()
}
