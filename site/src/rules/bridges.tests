import ./rivers

const road = Road { meridian: 500.0, phase: 0.0 }

fn bridges_of(surveys: [Survey]) -> List<Bridge> {
  var rng = random.new(1)
  found = lakes.find_lakes(surveys, edit rng)
  build_bridges([road], surveys, found, edit rng)
}

test "a creeping river leaves a row of dry bridges, with a ferry between each and the next" {
  surveys = rivers.creeping()
  built = bridges_of(surveys)
  expect [1725, 1726].map(year => built[0].underneath(year)) == [some(:river), some(:grass)]
  expect built.size == 6 and built[1].underneath(1740) is none
  expect ferries([road], built, surveys[10].river(), 1710).is_empty()
  expect ferries([road], built, surveys[40].river(), 1740).map(ferry => ferry.y) == [140.5]
}

test "a cutoff leaves a bridge over a lake, until that silts up" {
  built = bridges_of(rivers.jumping())
  expect built.map(bridge => (bridge.built, bridge.at.y)) == [(1700, 300.0), (1800, 100.0)]
  expect built[0].spells.map(spell => spell.underneath) == [:river, :lake, :grass]
  expect built[0].spells[0].until == 1799 and built[0].spells[1].from == 1800
}
