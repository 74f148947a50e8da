// The controls for time: a slider that lies on a chart of how many places are stranded.
import icons { Icon }
import ./rules/atlas { Atlas }
import ./rules/sheet { first_year, last_year }
import ./state/calendar

const span = last_year - first_year

pub view Timeline(atlas: Atlas) {
  <div class="clock">
    <button
      class="primary icon play"
      aria-label={if calendar.is_playing { "Pause" } else { "Play" }}
      on.click={calendar.play_or_pause()}
    >
      <Icon name={if calendar.is_playing { icons.pause } else { icons.play }}/>
    </button>
    <button
      class="ghost icon"
      aria-label="A year earlier"
      disabled={calendar.year == first_year}
      on.click={calendar.turn_by(-1)}
    >
      <Icon name={icons.chevron_left}/>
    </button>
    <span class="year">{calendar.year}</span>
    <button
      class="ghost icon"
      aria-label="A year later"
      disabled={calendar.year == last_year}
      on.click={calendar.turn_by(1)}
    >
      <Icon name={icons.chevron_right}/>
    </button>
  </div>
  <div class="centuries">
    <p class="caption">
      <span class="stranded-sample">"places stranded"</span>
      <span class="cutoff-sample">"loops cut off"</span>
    </p>
    <StrandedChart atlas={atlas}/>
    <Ticks atlas={atlas}/>
    <input
      type="range"
      aria-label="Year"
      min={first_year}
      max={last_year}
      value={calendar.year}
      on.input={calendar.turn_to(value)}
    />
  </div>
}

// The chart's units are years across, and places up.
view StrandedChart(atlas: Atlas) {
  live counts = List.filled_by(sheet.year_count, i => atlas.stranded(first_year + i).size)
  live top = max(@counts.max() else 0, 1)
  live outline = List.filled_by(@counts.size, i => "L{first_year + i} {@counts[i]}").join("")

  <svg
    class="chart"
    viewBox="{first_year} {-@top} {span} {@top}"
    preserveAspectRatio="none"
    aria-hidden="true"
  >
    <path transform="scale(1 -1)" d="M{first_year} 0{@outline}L{last_year} 0Z"/>
  </svg>
}

view Ticks(atlas: Atlas) {
  <div class="ticks" aria-hidden="true">
    for lake in atlas.lakes { <i style.left="{percent(lake.formed)}%"></i> }
    for year in first_year..=last_year by 50 { <span style.left="{percent(year)}%">{year}</span> }
  </div>
}

fn percent(year: Int) -> F64 { 100.0 * F64(year - first_year) / F64(span) }
