// How the ground is shared out in one year.
import ./geometry { Point }
import ./patches { Patchwork }
import ./scraps { Scrap, find_scraps }
import ./survey { Country, Survey }

pub type Land { pub readonly scraps: List<Scrap>, aldermark_hectares: F64 }

pub fn Land.new(survey: Survey) -> Land {
  // The scraps have just the ground that the patches on the wrong bank do.
  claim every point: Point {
    result.scraps.sum(scrap => scrap.patches.count(patch => patch.holds(point)))
      == Patchwork(survey).stranded.count(patch => patch.holds(point))
  }

  Patchwork { stranded, aldermark_hectares } = Patchwork(survey)
  scraps = find_scraps(stranded, :aldermark) + find_scraps(stranded, :serrava)
  Land { scraps, aldermark_hectares }
}

// This is negative if Serrava has gained.
pub fn Land.aldermark_gain(self, since: Land) -> F64 {
  @aldermark_hectares - since.aldermark_hectares
}

pub fn Land.hectares_stranded(self, country: Country) -> F64 {
  @scraps.filter(scrap => scrap.country == country).sum(scrap => scrap.hectares)
}

// The country's scraps of a hectare or more, largest first.
pub fn Land.sizable_scraps(self, country: Country) -> List<Scrap> {
  claim is_permutation(
    result,
    @scraps.filter(scrap => scrap.country == country and scrap.hectares >= 1.0),
  )
  claim every i in 1..result.size { result[i - 1].hectares >= result[i].hectares }

  @scraps
    .filter(scrap => scrap.country == country and scrap.hectares >= 1.0)
    .sorted_by(scrap => -scrap.hectares)
}
