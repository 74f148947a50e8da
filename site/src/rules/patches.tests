import random
import ./centuries
import ./rivers
import ./spots { Spot }
import ./survey { Bank, Country }

fn hectares(all: [Patch], country: Country, bank: Bank) -> F64 {
  all.filter(patch => patch.standing == Standing { country, bank }).sum(patch => patch.hectares())
}

test "a loop that's cut off puts just its own area on the wrong bank" {
  // The river is 5 km long and 500 m from the north edge, and the loop is 1 km square.
  (before, after) = (patches(rivers.jumping()[99]), patches(rivers.jumping()[100]))
  expect hectares(before, :aldermark, :north).is_near(350.0, 1e-9)
  expect hectares(before, :aldermark, :south) == 0.0
  expect hectares(after, :aldermark, :north).is_near(250.0, 1e-9)
  expect hectares(after, :aldermark, :south).is_near(100.0, 1e-9)
  expect hectares(after, :serrava, :south).is_near(12_250.0, 1e-9)
  expect hectares(after, :serrava, :north) == 0.0
}

// The river crosses itself in valley 1215.
test "each spot is in exactly one patch, which has the spot's country and bank" {
  set_time_limit(10m)
  surveys = centuries.surveys(each(1, 25, 1215))
  var rng = random.new(1)
  for survey in surveys.chunks(5).map(years => years[years.size - 1]) {
    all = patches(survey)
    expect all.sum(patch => patch.hectares()).is_near(12_600.0, 1e-6)

    for _ in 0..20 {
      for east in [0, rng.below(21_001), rng.below(21_001), 21_000] {
        south = if rng.chance(0.1) { 6000 * rng.below(2) } else { 1000 + rng.below(4000) }
        at = Spot { east, south }.point()
        expect all.filter(patch => patch.holds(at)).map(patch => patch.standing)
          == [survey.standing_at(at)]
      }
    }
  }
}
