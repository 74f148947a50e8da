// Puts a place's story into words.
import ./floods { Flood, is_wet, is_whole_run }
import ./lakes { Lake }
import ./local_color
import ./places { Place }
import ./sheet { Year, first_year, last_year }
import ./sites { Kind }
import ./story { Chapter }
import ./survey { Country, Standing, Survey }

// `floods` are those that the text tells of, which may reach beyond the chapter.
pub data Passage { chapter: Chapter, floods: List<Flood>, text: Text }

fn Passage.has_under_water(self, year: Int) -> Bool { @floods.any(flood => flood.covers(year)) }

pub fn years_text(from: Year, until: Year) -> Text {
  if from == until { "{from}" } else { "{from}–{until}" }
}

pub fn list_text(names: [Text]) -> Text {
  last = names.size - 1
  if last < 1 { names.join("") } else { "{names[..last].join(", ")} and {names[last]}" }
}

expect list_text(["Ash"]) == "Ash" and list_text(["Ash", "Elm", "Oak"]) == "Ash, Elm and Oak"

pub fn standing_text(standing: Standing) -> Text {
  how = if standing.is_stranded() { "stranded on" } else { "on" }
  "{standing.country.title}, {how} the {standing.bank.name} bank"
}

pub fn summary(place: Place) -> Text {
  moves = match place.story.changes_of_country() {
    0 => "never changes country"
    1 => "changes country once"
    2 => "changes country twice"
    else => "changes country {place.story.changes_of_country()} times"
  }

  years = place.story.years_stranded()
  exile = if years == 0 {
    "is never stranded"
  } else {
    "is stranded for {years.with_noun("year", "years")}"
  }

  "In three centuries, this {place.kind.name} {moves} and {exile}."
}

pub fn passages(place: Place, surveys: [Survey], lakes: [Lake]) -> List<Passage> {
  require surveys.size == sheet.year_count
  claim result.map(passage => passage.chapter) == place.story.chapters

  // Each year in which the map shows the place flooded is told by one passage, and no other year
  // is.
  claim every year in first_year..=last_year {
    result.count(passage => passage.has_under_water(year))
      == if is_wet(surveys, place.at, year) { 1 } else { 0 }
  }

  // No flood is told in pieces.
  claim every passage in result {
    every flood in passage.floods { is_whole_run(flood, surveys, place.at) }
  }

  chapters = place.story.chapters
  List.filled_by(chapters.size, i => {
    if i == 0 {
      return Passage { chapter: chapters[0], floods: [], text: opening(place).join(" ") }
    }

    at_start = flood_around(place, chapters[i].from, surveys)
    var told = List<Flood>()
    if at_start is some(flood) and flood.from > chapters[i - 1].from { told.push(flood) }
    var sentences = turn(place, i, lakes) + told.map(flood_text)

    // If nobody lives there during this chapter, there's no anecdote to tell.
    is_deserted = at_start is some(flood) and flood.until >= chapters[i].until
    if not is_deserted { sentences.push(local_color.aftermath(place, i)) }
    Passage { chapter: chapters[i], floods: told, text: sentences.join(" ") }
  })
}

fn opening(place: Place) -> List<Text> {
  country = place.story.chapters[0].standing.country
  [
    "The treaty draws the border down the middle of the Wend, and gives the {place.kind.name} to {country.title}.",
    local_color.founding(place),
  ]
}

// What happened at the start of a chapter. The river can both creep and jump in one year.
fn turn(place: Place, index: Int, lakes: [Lake]) -> List<Text> {
  (before, chapter) = (place.story.chapters[index - 1], place.story.chapters[index])
  (was, now) = (before.standing.country, chapter.standing.country)
  cutoff = lakes.find_where(lake => lake.formed == chapter.from and lake.encloses(place.at))
  var sentences = List<Text>()
  if now != was or cutoff is none { sentences.push(creep_text(place.kind, was, now)) }
  if cutoff is some(lake) { sentences.push(jump_text(place.kind, lakes[lake].name)) }

  sentences
}

fn creep_text(kind: Kind, was: Country, now: Country) -> Text {
  outcome = if was == now {
    "but this stretch is no longer the border, so it stays in {now.title}"
  } else {
    "and the border with it, so it passes from {was.title} to {now.title}"
  }

  "The river creeps across the {kind.name}, {outcome}."
}

fn jump_text(kind: Kind, lake: Str) -> Text {
  "The river cuts through the neck of its loop, and the old bed becomes {lake}. "
    + "A jump moves no border, so the {kind.name} changes banks and keeps its country."
}

// The run of years, including this one, in which the place is in the river.
fn flood_around(place: Place, year: Year, surveys: [Survey]) -> Flood? {
  if not surveys[year - first_year].is_in_river(place.at) { return none }
  var from: Year = year, until: Year = year
  while from > first_year and surveys[from - 1 - first_year].is_in_river(place.at) { from -= 1 }
  while until < last_year and surveys[until + 1 - first_year].is_in_river(place.at) { until += 1 }

  Flood { from, until }
}

fn flood_text(flood: Flood) -> Text {
  if flood.until == last_year { return "It’s under water from {flood.from} on." }
  "Under water in {years_text(flood.from, flood.until)}, it’s rebuilt on the same spot."
}
