import random
import ./geometry { Point }
import ./rivers
import ./story { Story }

fn farm_at(surveys: [Survey], x: F64, y: F64) -> Place {
  Place { name: "Oat Farm", kind: :farm, at: Point(x, y), story: Story(surveys, Point(x, y)) }
}

fn told(place: Place, surveys: [Survey]) -> List<Text> {
  var rng = random.new(1)
  found = lakes.find_lakes(surveys, edit rng).map(lake => Lake { ..lake, name: "Eel Pool" })
  passages(place, surveys, found).map(passage => {
    chapter = passage.chapter
    "{years_text(chapter.from, chapter.until)} {standing_text(chapter.standing)}: {passage.text}"
  })
}

test "a farm that the river creeps across changes country" {
  surveys = rivers.creeping()
  farm = farm_at(surveys, 500.0, 150.0)
  [first, second] = told(farm, surveys) else panic("there are two chapters")
  expect first.starts_with("1700–1749 Serrava, on the south bank: The treaty")
  expect first.contains("gives the farm to Serrava.")
  expect second.starts_with("1750–2000 Aldermark, on the north bank: The river creeps")
  expect second.contains("passes from Serrava to Aldermark. Under water in 1739–1760, it’s rebuilt")
  expect summary(farm)
    == "In three centuries, this farm changes country once and is never stranded."
}

test "a farm that's still in the river at the end isn't rebuilt, and has no anecdote" {
  surveys = rivers.creeping()
  expect told(farm_at(surveys, 500.0, 395.0), surveys)[1]
    .ends_with("It’s under water from 1984 on.")
}

test "a farm inside a loop is stranded by the cutoff, and one outside it isn't" {
  surveys = rivers.jumping()
  inside = farm_at(surveys, 500.0, 200.0)
  [_, second] = told(inside, surveys) else panic("there are two chapters")
  expect second.starts_with("1800–2000 Aldermark, stranded on the south bank: The river cuts")
  expect second.contains("becomes Eel Pool.") and not second.contains("Under water")
  expect summary(inside)
    == "In three centuries, this farm never changes country and is stranded for 201 years."
  expect told(farm_at(surveys, 700.0, 200.0), surveys).size == 1
}

test "a stretch that isn't the border brings a farm home without changing its country" {
  var surveys = rivers.jumping(), frontier = copy surveys[300].frontier
  frontier.set_stones()
  frontier.creep(frontier.river.map(node => node + Point(0.0, 30.0)))
  surveys[300] = Survey(frontier)
  [_, _, third] = told(farm_at(surveys, 500.0, 125.0), surveys) else panic("there are three")
  expect third.starts_with("2000 Aldermark, on the north bank: The river creeps")
  expect third.contains("no longer the border, so it stays in Aldermark.")
}
