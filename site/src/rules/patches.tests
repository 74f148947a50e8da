import random
import ./centuries
import ./rivers
import ./spots { Spot }

test "a loop that's cut off puts just its own area on the wrong bank, and gains nobody any" {
  // The river is 5 km long and 500 m from the north edge, and the loop is 1 km square.
  (before, after) = (Patchwork(rivers.jumping()[99]), Patchwork(rivers.jumping()[100]))
  expect before.stranded.is_empty() and after.stranded.all(patch => patch.country == :aldermark)
  expect after.stranded.sum(patch => patch.hectares()).is_near(100.0, 1e-9)
  expect before.aldermark_hectares.is_near(350.0, 1e-9)
  expect after.aldermark_hectares.is_near(350.0, 1e-9)
}

// The river crosses itself in valley 1215.
test "a stranded spot is in exactly one patch, of its own country, and no other spot is in any" {
  set_time_limit(10m)
  surveys = centuries.surveys(each(1, 25, 1215))
  var rng = random.new(1)
  for survey in surveys.chunks(5).map(years => years[years.size - 1]) {
    all = Patchwork(survey).stranded
    for _ in 0..20 {
      for east in [0, rng.below(21_001), rng.below(21_001), 21_000] {
        south = if rng.chance(0.1) { 6000 * rng.below(2) } else { 1000 + rng.below(4000) }
        at = Spot { east, south }.point()
        standing = survey.standing_at(at)
        expect all.filter(patch => patch.holds(at)).map(patch => patch.country)
          == if standing.is_stranded() { [standing.country] } else { [] }
      }
    }
  }
}
