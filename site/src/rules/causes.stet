// Why a point's country or bank is different from one year's map to the next.
import ./geometry { Point }
import ./lakes { Lake }
import ./sheet { Year }
import ./survey { Country, Survey }

// The border can shift under water without midstream crossing the point. That happens when a pocket
// is washed away, or beside the last stone before a floating stretch.
pub type Cause =
  | border_creeps(from: Country, to: Country)
  | river_creeps(within: Country)
  | border_shifts(from: Country, to: Country)
  | river_jumps(lake: Text)

// Whether midstream crept across the point. Each loop that's cut off round it changes its bank too,
// as treaty.is_jump says, so those don't count.
spec fn is_swept(point: Point, before: Survey, after: Survey) -> Bool {
  (before.bank_at(point) != after.bank_at(point))
    != (after.loops.count(bed => geometry.encloses(bed, point)) % 2 == 1)
}

// Whether the causes are just what the two maps show, and `after` is that of `year`.
pub spec fn accounts_for(
  causes: [Cause],
  point: Point,
  before: Survey,
  after: Survey,
  lakes: [Lake],
  year: Int,
) -> Bool {
  (was, now) = (before.standing_at(point).country, after.standing_at(point).country)
  crossings = causes.count(cause => cause is :border_creeps(..) | :river_creeps(_))
  handovers = causes.count(cause => cause is :border_creeps(..) | :border_shifts(..))
  jumps = causes.count(cause => cause is :river_jumps(_))
  crossings == (if is_swept(point, before, after) { 1 } else { 0 })
    and handovers == (if was != now { 1 } else { 0 })
    and jumps == lakes.count(lake => lake.formed == year and lake.encloses(point))
    and every cause in causes {
      match cause {
        :border_creeps(from, to) | :border_shifts(from, to) => from == was and to == now
        :river_creeps(within) => within == was and within == now
        :river_jumps(name) => any lake in lakes {
          lake.name == name and lake.formed == year and lake.encloses(point)
        }
      }
    }
}

// The river can both creep and jump in one year, and it creeps first.
pub fn find_causes(
  point: Point,
  before: Survey,
  after: Survey,
  lakes: [Lake],
  year: Year,
) -> List<Cause> {
  claim accounts_for(result, point, before, after, lakes, year)

  (was, now) = (before.standing_at(point), after.standing_at(point))
  loops = after.loops.count(bed => geometry.encloses(bed, point))
  is_crossed = if loops % 2 == 0 { now.bank != was.bank } else { now.bank == was.bank }
  var found: List<Cause> = match (is_crossed, now.country != was.country) {
    (true, true) => [:border_creeps(was.country, now.country)]
    (true, false) => [:river_creeps(now.country)]
    (false, true) => [:border_shifts(was.country, now.country)]
    (false, false) => []
  }

  for i, lake in lakes {
    invariant accounts_for(found, point, before, after, lakes[..i], year)

    if lake.formed == year and lake.encloses(point) { found.push(:river_jumps(lake.name)) }
  }

  found
}
