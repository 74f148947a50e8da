// Puts the story of a place or a spot into words.
import ./causes { Cause, accounts_for, find_causes }
import ./floods { Flood, find_floods, is_wet, is_whole_run }
import ./lakes { Lake }
import ./local_color
import ./localities { Locality }
import ./sheet { Year, first_year, last_year }
import ./story { Chapter, Story }
import ./survey { Standing, Survey }

// The text tells of these causes and floods. A flood may reach beyond the chapter.
pub data Passage { chapter: Chapter, causes: List<Cause>, floods: List<Flood>, text: Text }

fn Passage.has_under_water(self, year: Int) -> Bool { @floods.any(flood => flood.covers(year)) }

pub fn years_text(from: Year, until: Year) -> Text {
  if from == until { "{from}" } else { "{from}–{until}" }
}

pub fn list_text(names: [Text]) -> Text {
  last = names.size - 1
  if last < 1 { names.join("") } else { "{names[..last].join(", ")} and {names[last]}" }
}

expect list_text(["Ash"]) == "Ash" and list_text(["Ash", "Elm", "Oak"]) == "Ash, Elm and Oak"

pub fn standing_text(standing: Standing) -> Text {
  how = if standing.is_stranded() { "stranded on" } else { "on" }
  "{standing.country.title}, {how} the {standing.bank.name} bank"
}

// The line for one year, which goes under the story's heading.
pub fn year_line(locality: Locality, written: [Passage], year: Year) -> Text {
  water = if written.any(passage => passage.has_under_water(year)) { " (under water)" } else { "" }
  "{year}: {standing_text(locality.story().standing_in(year))}{water}"
}

pub fn summary(locality: Locality) -> Text {
  moves = match locality.story().changes_of_country() {
    0 => "never changes country"
    1 => "changes country once"
    2 => "changes country twice"
    else => "changes country {locality.story().changes_of_country()} times"
  }

  years = locality.story().years_stranded()
  exile = if years == 0 {
    "is never stranded"
  } else {
    "is stranded for {years.with_noun("year", "years")}"
  }

  "In three centuries, this {locality.noun()} {moves} and {exile}."
}

spec fn explains_change(
  passage: Passage,
  locality: Locality,
  surveys: [Survey],
  lakes: [Lake],
) -> Bool {
  opaque
  age = passage.chapter.from - first_year
  if age == 0 { return passage.causes.is_empty() }
  age < surveys.size
    and accounts_for(
      passage.causes,
      locality.at(),
      surveys[age - 1],
      surveys[age],
      lakes,
      passage.chapter.from,
    )
}

pub fn passages(locality: Locality, surveys: [Survey], lakes: [Lake]) -> List<Passage> {
  require surveys.size == sheet.year_count
  claim result.map(passage => passage.chapter) == locality.story().chapters

  // Each passage gives just the causes that its first year's map and the one before it show.
  claim every passage in result { explains_change(passage, locality, surveys, lakes) }

  // Lakes flood a spot, and only the river floods a farm or a village.
  spec waters = if locality is :spot(..) { lakes } else { lakes[..0] }

  // One passage tells of each year in which the map shows a flood, and none of any other year.
  claim every year in first_year..=last_year {
    result.count(passage => passage.has_under_water(year))
      == if is_wet(surveys, waters, locality.at(), year) { 1 } else { 0 }
  }

  // No flood is told in pieces.
  claim every passage in result {
    every flood in passage.floods { is_whole_run(flood, surveys, waters, locality.at()) }
  }

  all_floods = find_floods(surveys, locality.flooding_lakes(lakes), locality.at())
  written = List.filled_by(
    locality.story().chapters.size,
    i => passage_for(locality, i, all_floods, surveys, lakes),
  )
  prove every year in first_year..=last_year {
    written.count(passage => passage.has_under_water(year))
      == all_floods.count(flood => flood.covers(year))
  } by {
    is_told_once(year, written, all_floods, locality.story())
  }

  written
}

fn passage_for(
  locality: Locality,
  index: Int,
  all_floods: [Flood],
  surveys: [Survey],
  lakes: [Lake],
) -> Passage {
  require 0 <= index < locality.story().chapters.size
  claim result.chapter == locality.story().chapters[index]
  claim explains_change(result, locality, surveys, lakes)
  claim result.floods == floods_told_in(result.chapter, all_floods, locality.story())

  chapter = locality.story().chapters[index]
  told = floods_told_in(chapter, all_floods, locality.story())
  if chapter.from == first_year {
    text = (opening(locality) + told.map(flood => flood_text(locality, flood))).join(" ")
    return Passage { chapter, causes: [], floods: told, text }
  }

  age = chapter.from - first_year
  why = find_causes(locality.at(), surveys[age - 1], surveys[age], lakes, chapter.from)
  var sentences = why.map(cause => cause_text(locality.noun(), cause))
  sentences += told
    .filter(flood => flood.from <= chapter.from)
    .map(flood => flood_text(locality, flood))

  // If nobody lives there during this chapter, there's no anecdote to tell.
  is_deserted = all_floods.any(flood => flood.covers(chapter.from) and flood.covers(chapter.until))
  if locality is :place(place) and not is_deserted {
    sentences.push(local_color.aftermath(place, index))
  }

  sentences += told
    .filter(flood => flood.from > chapter.from)
    .map(flood => flood_text(locality, flood))
  Passage { chapter, causes: why, floods: told, text: sentences.join(" ") }
}

fn floods_told_in(chapter: Chapter, all_floods: [Flood], story: Story) -> List<Flood> {
  all_floods.filter(flood => chapter.covers(year_told(flood, story)))
}

// A flood is told in the first chapter that starts during it, or else in the one that it falls in.
fn year_told(flood: Flood, story: Story) -> Year {
  story.chapters.first_where(chapter => flood.covers(chapter.from))?.from else flood.from
}

fn opening(locality: Locality) -> List<Text> {
  country = locality.story().chapters[0].state.country
  grant = "The treaty draws the border down the middle of the Wend, and gives the {locality.noun()} to {country.title}."
  if locality is :place(place) { [grant, local_color.founding(place)] } else { [grant] }
}

fn cause_text(noun: Str, cause: Cause) -> Text {
  match cause {
    :border_creeps(from, to) => "The river creeps across the {noun}, and the border with it, "
      + "so it passes from {from.title} to {to.title}."
    :river_creeps(within) => "The river creeps across the {noun}, but this stretch is no longer "
      + "the border, so it stays in {within.title}."
    :border_shifts(from, to) => "The border shifts in the riverbed, so the {noun} passes from "
      + "{from.title} to {to.title}, though midstream doesn’t cross it."
    :river_jumps(lake) =>
      "The river cuts through the neck of its loop, and the old bed becomes {lake}. "
        + "A jump moves no border, so the {noun} changes banks and keeps its country."
  }
}

fn flood_text(locality: Locality, flood: Flood) -> Text {
  if flood.until == last_year { return "It’s under water from {flood.from} on." }
  rebuilding = if locality is :place(_) { ", it’s rebuilt on the same spot" } else { "" }
  "Under water in {years_text(flood.from, flood.until)}{rebuilding}."
}

// The year in which a flood is told is in just one chapter, so just one passage tells it.
proof fn is_told_once(year: Int, written: [Passage], all_floods: [Flood], story: Story) {
  require written.map(passage => passage.chapter) == story.chapters
  require every passage in written {
    passage.floods == floods_told_in(passage.chapter, all_floods, story)
  }

  require all_floods.count(flood => flood.covers(year)) <= 1
  claim written.count(passage => passage.has_under_water(year))
    == all_floods.count(flood => flood.covers(year))

  if all_floods.first_where(flood => flood.covers(year)) is some(only) {
    told = year_told(only, story)
    prove every flood in all_floods { flood.covers(year) == (flood == only) }
    prove every passage in written {
      passage.has_under_water(year) == passage.chapter.covers(told)
    }

    has_one_chapter(story, told)
    prove written.count(passage => passage.chapter.covers(told)) == 1
  } else {
    prove every passage in written { not passage.has_under_water(year) }
  }
}

proof fn has_one_chapter(story: Story, year: Year) {
  claim story.chapters.count(chapter => chapter.covers(year)) == 1
}
