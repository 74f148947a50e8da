import random
import ./atlas { Atlas }
import ./geometry { Point }
import ./meander
import ./places { Place }
import ./rivers
import ./story { Story }

fn farm_at(surveys: [Survey], x: F64, y: F64) -> Place {
  Place { name: "Oat Farm", kind: :farm, at: Point(x, y), story: Story(surveys, Point(x, y)) }
}

fn told(place: Place, surveys: [Survey]) -> List<Text> {
  var rng = random.new(1)
  found = lakes.find_lakes(surveys, edit rng).map(lake => Lake { ..lake, name: "Eel Pool" })
  passages(:place(place), surveys, found).map(passage => {
    chapter = passage.chapter
    "{years_text(chapter.from, chapter.until)} {standing_text(chapter.state)}: {passage.text}"
  })
}

test "a farm that the river creeps across changes country" {
  surveys = rivers.creeping()
  farm = farm_at(surveys, 500.0, 150.0)
  [first, second] = told(farm, surveys) else panic("there are two chapters")
  expect first.starts_with("1700–1749 Serrava, on the south bank: The treaty")
  expect first.contains("gives the farm to Serrava.")
  expect second.starts_with("1750–2000 Aldermark, on the north bank: The river creeps")
  expect second.contains("passes from Serrava to Aldermark. Under water in 1739–1760, it’s rebuilt")
  expect summary(:place(farm))
    == "In three centuries, this farm changes country once and is never stranded."
}

test "a farm that's still in the river at the end isn't rebuilt, and has no anecdote" {
  surveys = rivers.creeping()
  expect told(farm_at(surveys, 500.0, 395.0), surveys)[1]
    .ends_with("It’s under water from 1984 on.")
}

test "a farm inside a loop is stranded by the cutoff, and one outside it isn't" {
  surveys = rivers.jumping()
  inside = farm_at(surveys, 500.0, 200.0)
  [_, second] = told(inside, surveys) else panic("there are two chapters")
  expect second.starts_with("1800–2000 Aldermark, stranded on the south bank: The river cuts")
  expect second.contains("becomes Eel Pool.") and not second.contains("Under water")
  expect summary(:place(inside))
    == "In three centuries, this farm never changes country and is stranded for 201 years."
  expect told(farm_at(surveys, 700.0, 200.0), surveys).size == 1
}

test "a stretch that isn't the border brings a farm home without changing its country" {
  var surveys = rivers.jumping(), frontier = copy surveys[300].frontier
  frontier.set_stones()
  frontier.creep(frontier.river.map(node => node + Point(0.0, 30.0)))
  surveys[300] = Survey(frontier)
  [_, _, third] = told(farm_at(surveys, 500.0, 125.0), surveys) else panic("there are three")
  expect third.starts_with("2000 Aldermark, on the north bank: The river creeps")
  expect third.contains("no longer the border, so it stays in Aldermark.")
}

test "a farm that changes country on the same bank isn't said to be crossed by the river" {
  set_time_limit(5m)
  valley = Atlas(25)
  farm = valley.places.first_where(place => place.name == "Corte Fonda") else panic("it's there")
  written = passages(:place(farm), valley.surveys, valley.lakes)
  passage = written.first_where(one => one.chapter.from == 1959) else panic("a chapter starts then")
  expect farm.story.standing_in(1958) == Standing { country: :aldermark, bank: :north }
  expect passage.chapter.state == Standing { country: :serrava, bank: :north }
  expect passage.text
    == "The border shifts in the riverbed, so the farm passes from Aldermark to Serrava, though "
      + "midstream doesn’t cross it."
}

test "a river that creeps across a farm and jumps back in one year is told to do both" {
  var surveys = rivers.jumping(), frontier = copy surveys[0].frontier
  frontier.creep(frontier.river.map(node => node + Point(4.0, 0.0)))
  bed: List<Point> = frontier.river[1..32]
  frontier.cut_off(meander.Neck { upstream: 1, downstream: 31 })
  surveys[100..].fill(Survey(frontier))
  surveys[100] = Survey(frontier, loops: [bed])
  expect told(farm_at(surveys, 602.0, 200.0), surveys)[1].starts_with(
    "1800–2000 Aldermark, stranded on the south bank: The river creeps across the farm, and the "
      + "border with it, so it passes from Serrava to Aldermark. The river cuts through the neck"
  )
}

// The runs of years in which the map shows the place flooded, each with the sentence that it's due.
fn floods_on_map(place: Place, surveys: [Survey]) -> List<(Int, Int, Text)> {
  var wet = List<Int>()
  for age, survey in surveys {
    if survey.is_in_river(place.at) { wet.push(1700 + age) }
  }

  wet.filter(year => not wet.has(year - 1)).map(from => {
    until = wet.first_where(year => year >= from and not wet.has(year + 1)) else panic("it ends")
    years = if from == until { "{from}" } else { "{from}–{until}" }
    if until == 2000 { return (from, until, "It’s under water from {from} on.") }
    (from, until, "Under water in {years}, it’s rebuilt on the same spot.")
  })
}

// Reads the floods back from a story's words, and checks them against the map.
fn expect_each_flood_told(place: Place, surveys: [Survey], oxbows: [Lake]) {
  written = passages(:place(place), surveys, oxbows)
  for age, survey in surveys {
    expect year_line(:place(place), written, 1700 + age).ends_with(" (under water)")
      == survey.is_in_river(place.at)
  }

  on_map = floods_on_map(place, surveys)
  for passage in written {
    var with_the_change = List<Text>(), at_the_end = List<Text>()
    for (from, until, sentence) in on_map {
      begun = place.story.chapters.filter(chapter => from <= chapter.from <= until)
      if from == 1700 or begun.is_empty() {
        if passage.chapter.covers(from) { at_the_end.push(sentence) }
      } else if begun[0] == passage.chapter {
        with_the_change.push(sentence)
      }
    }

    sentences: List<Text> = passage.text.replace(". ", ".\n").lines().map(line => "{line}")
    expect sentences.filter(line => line.contains("nder water")) == with_the_change + at_the_end
    expect passage.text.ends_with(at_the_end.join(" "))

    openings = ["The river", "The border", "A jump"]
    reasons = sentences.count(line => openings.any(words => line.starts_with(words)))
    expect sentences[reasons..reasons + with_the_change.size] == with_the_change
  }
}

// Where a straight river lies, as seen from a farm at y = 200.
table Course   | y: F64 {
  to_the_north | 150.0
  just_north   | 195.0
  just_south   | 205.0
  to_the_south | 250.0
}

test "however the river comes and goes, each flood is told once and in its place" (
  first: Course,
  moves: List<(Year, Course)>,
) {
  set_time_limit(3m)
  var courses = List.filled(sheet.year_count, first)
  for (year, course) in moves.sorted_by(move => move.0) { courses[year - 1700..].fill(course) }

  surveys = courses.map(course => rivers.straight(course.y))
  expect_each_flood_told(farm_at(surveys, 500.0, 200.0), surveys, [])
}

test "a flood in the first years or the last is told, however short it is" {
  set_time_limit(3m)
  var surveys = List.filled(sheet.year_count, rivers.straight(Course.to_the_north.y))
  start = each(0, sheet.year_count - 3)
  for i, course in [each(Course.all), each(Course.all), each(Course.all)] {
    surveys[start + i] = rivers.straight(course.y)
  }

  expect_each_flood_told(farm_at(surveys, 500.0, 200.0), surveys, [])
}

test "every farm and village of a valley has each of its floods told" {
  set_time_limit(5m)
  valley = Atlas(each(1, 2, 3))
  for place in valley.places { expect_each_flood_told(place, valley.surveys, valley.lakes) }
}
