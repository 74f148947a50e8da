// The history of a lake's bed or of the ground under a bridge, as runs of years.
import ./sheet { Year, first_year, last_year }

pub type Cover = river | lake | grass

pub data Spell { from: Year, until: Year, cover: Cover } where from <= until

pub fn Spell.has(self, year: Int) -> Bool { @from <= year <= @until }

// Whether each year from `since` on is in one spell and no earlier year is in any, and the spells
// are in order and each tells of a change.
pub spec fn spans(spells: [Spell], since: Year) -> Bool {
  every year in first_year..=last_year {
    spells.count(spell => spell.has(year)) == if year >= since { 1 } else { 0 }
  }
    and every i in 1..spells.size {
      spells[i].from == spells[i - 1].until + 1 and spells[i].cover != spells[i - 1].cover
    }
}

// `covers` has one for each year, from `since` to the last.
pub fn spells_of(covers: [Cover], since: Year) -> List<Spell> {
  require covers.size == last_year - since + 1
  claim spans(result, since)
  claim every spell in result {
    spell.from >= since
      and every year in spell.from..=spell.until { covers[year - since] == spell.cover }
  }

  var spells = List<Spell>(), from: Int = since
  for year in since..last_year + 1 {
    invariant since <= from <= year and (year <= last_year or from == year)
    invariant every past in first_year..=last_year {
      spells.count(spell => spell.has(past)) == if since <= past < from { 1 } else { 0 }
    }

    cover = covers[year - since]
    if year == last_year or covers[year + 1 - since] != cover {
      spells.push(Spell { from, until: year, cover })
      from = year + 1
    }
  }

  spells
}
