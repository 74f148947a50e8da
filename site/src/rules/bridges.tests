import ./rivers

const road = Road { meridian: 500.0, phase: 0.0 }

fn bridges_of(surveys: [Survey]) -> List<Bridge> {
  var rng = random.new(1)
  found = lakes.find_lakes(surveys, edit rng)
  build_bridges([road], surveys, found, edit rng)
}

test "a creeping river leaves a row of dry bridges, with a ferry between each and the next" {
  surveys = rivers.creeping()
  built = bridges_of(surveys)

  // The road slants, so its last arch is a little under 14 south, and the bank is 11 from
  // midstream.
  expect [1724, 1725].map(year => built[0].underneath(year)) == [some(:river), some(:grass)]
  expect built.size == 6 and built[1].underneath(1740) is none
  expect ferries([road], built, surveys[10].river(), 1710).is_empty()
  expect ferries([road], built, surveys[40].river(), 1740).map(ferry => ferry.y) == [140.5]
}

test "a cutoff leaves a bridge over a lake, until that silts up" {
  built = bridges_of(rivers.jumping())
  expect built.map(bridge => (bridge.built, bridge.at.y)) == [(1700, 300.0), (1800, 100.0)]
  expect built[0].spells.map(spell => spell.underneath) == [:river, :lake, :grass]
  expect built[0].spells[0].until == 1799 and built[0].spells[1].from == 1800
  expect built.map(bridge => bridge.years_of_use()) == [100, 201]
}

test "a river that runs alongside a bridge isn't under it" {
  survey = rivers.creeping()[0]
  alongside = Site { at: Point(500.0, 120.0), heading: Point(1.0, 0.0), built: 1700 }
  expect what_is_under(alongside, survey, [], 1700) == :grass
  expect what_is_under(Site { ..alongside, heading: Point(0.0, 1.0) }, survey, [], 1700) == :river
}
