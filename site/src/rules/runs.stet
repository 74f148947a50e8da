// Runs of years. A place's chapters and floods, and a lake's or a bridge's spells, are all these.
import ./sheet { Year, first_year, last_year }

// Some years in a row in which something was in the same state.
pub data Run<T> { from: Year, until: Year, state: T } where from <= until

pub fn Run.covers(self, year: Int) -> Bool { @from <= year <= @until }
pub fn Run.length(self) -> Int { @until - @from + 1 }

// Whether each year from `since` on is in one run and no earlier year is in any, and the runs are
// in order and each tells of a change.
pub spec fn spans<T: Equal>(runs: [Run<T>], since: Year) -> Bool {
  every year in first_year..=last_year {
    runs.count(run => run.covers(year)) == if year >= since { 1 } else { 0 }
  }
    and every i in 1..runs.size {
      runs[i].from == runs[i - 1].until + 1 and runs[i].state != runs[i - 1].state
    }
}

// `states` has one for each year, from `since` to the last.
pub fn runs_of<T: Equal + Copy>(states: [T], since: Year) -> List<Run<T>> {
  require states.size == last_year - since + 1
  claim spans(result, since)
  claim every run in result {
    run.from >= since and every year in run.from..=run.until { states[year - since] == run.state }
  }

  // Each run is whole, since the years on each side of it were otherwise.
  claim every run in result {
    (run.from == since or states[run.from - 1 - since] != run.state)
      and (run.until == last_year or states[run.until + 1 - since] != run.state)
  }

  var runs = List<Run<T>>(), from: Int = since
  for year in since..last_year + 1 {
    invariant since <= from <= year and (year <= last_year or from == year)
    invariant every past in first_year..=last_year {
      runs.count(run => run.covers(past)) == if since <= past < from { 1 } else { 0 }
    }

    state = states[year - since]
    if year == last_year or states[year + 1 - since] != state {
      runs.push(Run { from, until: year, state })
      from = year + 1
    }
  }

  runs
}
