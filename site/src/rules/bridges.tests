import ./rivers

const road = Road { meridian: 500.0, phase: 0.0 }

fn bridges_of(surveys: [Survey]) -> List<Bridge> {
  var rng = random.new(1)
  found = lakes.find_lakes(surveys, edit rng)
  build_bridges([road], surveys, found, edit rng)
}

test "a creeping river leaves a row of dry bridges, with a ferry between each and the next" {
  surveys = rivers.creeping()
  built = bridges_of(surveys)

  // The road slants, so its last arch is a little under 14 south, and the bank is 11 from
  // midstream.
  expect [1724, 1725].map(year => built[0].underneath(year)) == [some(:river), some(:grass)]
  expect built.size == 6 and built[1].underneath(1740) is none
  expect ferries([road], built, surveys[10].river(), 1710).is_empty()
  expect ferries([road], built, surveys[40].river(), 1740).map(ferry => ferry.y) == [140.5]
}

test "a cutoff leaves a bridge over a lake, until that silts up" {
  built = bridges_of(rivers.jumping())
  expect built.map(bridge => (bridge.built, bridge.at.y)) == [(1700, 300.0), (1800, 100.0)]
  expect built[0].spells.map(spell => spell.state) == [:river, :lake, :grass]
  expect built[0].spells[0].until == 1799 and built[0].spells[1].from == 1800
  expect built.map(bridge => bridge.years_of_use()) == [100, 201]
}

test "a river that runs alongside a bridge isn't under it" {
  survey = rivers.creeping()[0]
  alongside = Foundation { at: Point(500.0, 120.0), heading: Point(1.0, 0.0), built: 1700 }
  expect what_is_under(alongside, survey, [], 1700) == :grass
  expect what_is_under(Foundation { ..alongside, heading: Point(0.0, 1.0) }, survey, [], 1700)
    == :river
}

test "a bridge is over a lake only while the water, as it's drawn, reaches its arches" {
  lake = rivers.long_water(Point(400.0, 500.0), 200)
  survey = rivers.straight(100.0)

  // In 1855, the pool runs from x = 480 to 520, and reaches 6 from its middle at its widest.
  beside = Foundation { at: Point(500.0, 523.0), heading: Point(0.0, 1.0), built: 1700 }
  expect [1799, 1800, 1855].map(year => what_is_under(beside, survey, [lake], year))
    == [:grass, :lake, :grass]

  between_arches = Foundation { ..beside, at: Point(500.0, 507.0) }
  expect what_is_under(between_arches, survey, [lake], 1855) == :lake
  expect what_is_under(Foundation { ..beside, at: Point(475.0, 500.0) }, survey, [lake], 1855)
    == :grass
}

test "a bridge is over a new lake only in the year of the cutoff" {
  surveys = rivers.jumping()
  var rng = random.new(1)
  (found, built) = (lakes.find_lakes(surveys, edit rng), bridges_of(surveys))
  expect [1799, 1800, 1801].map(year => built[0].is_over_new_lake(found, year))
    == [false, true, false]
  expect not built[1].is_over_new_lake(found, 1800)
}
