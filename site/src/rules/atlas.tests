import ./geometry { Point }
import ./places { Place }
import ./survey { Survey }
import ./telling

test "every valley has plenty to find, and no two things in it share a name" {
  set_time_limit(5m)
  atlas = Atlas(each(0, 2, 77, 4_294_967_295))
  titles = atlas.places.map(place => place.name)
    + atlas.lakes.map(lake => lake.name)
    + atlas.bridges.map(bridge => bridge.name)
  expect Set.of(titles).size == titles.size
  expect atlas.places.all(place => sheet.holds(place.at))
  expect atlas.places.count(place => place.story.changes_of_country() > 0) > 40
  expect atlas.places.any(place => place.kind == :village and place.story.years_stranded() > 0)
  expect atlas.bridges.any(bridge => bridge.underneath(2000) == :grass)
}

test "each passage tells of just the changes that its year's map shows" {
  set_time_limit(5m)
  atlas = Atlas(each(1, 5))
  for place in atlas.places {
    for passage in telling.passages(:place(place), atlas.surveys, atlas.lakes)[1..] {
      (before, after) = (atlas.survey(passage.chapter.from - 1), atlas.survey(passage.chapter.from))
      (was, now) = (before.standing_at(place.at).country, after.standing_at(place.at).country)
      expect passage.text.contains("passes from {was.title} to {now.title}") == (was != now)
      expect passage.text.contains("The river creeps") == before.is_in_river(place.at)
      expect passage.text.contains("The river cuts")
        == after.loops.any(bed => geometry.winding(place.at, bed) != 0)
    }
  }
}

// Whether a ray from the point to the east crosses the ring an odd number of times.
fn is_inside(ring: [Point], at: Point) -> Bool {
  var crossings = 0
  for i, a in ring {
    b = ring[(i + 1) % ring.size]
    if (a.y > at.y) != (b.y > at.y) and at.x < a.x + (b.x - a.x) * (at.y - a.y) / (b.y - a.y) {
      crossings += 1
    }
  }

  crossings % 2 == 1
}

// The river as it was before the year's cutoffs, with each loop put back in its neck.
fn before_cutoffs(survey: Survey) -> List<Point> {
  var river: List<Point> = survey.river()
  for bed in reverse survey.loops {
    neck = river.find(bed[0]) else panic("a loop starts on the river")
    expect river[neck + 1] == bed[bed.size - 1]
    river = river[..neck] + bed + river[neck + 2..]
  }

  river
}

// The sentences that a change is due. Midstream crossed the place if it's between the two courses.
fn reasons_due(atlas: Atlas, place: Place, year: Year) -> List<Text> {
  (before, after, kind) = (atlas.survey(year - 1), atlas.survey(year), place.kind.name)
  [was, now] = [before, after].map(survey => {
    if survey.border.count(ring => is_inside(ring, place.at)) % 2 == 1 {
      "Aldermark"
    } else {
      "Serrava"
    }
  }) else panic("there are two")

  is_crossed = is_inside(before.river() + before_cutoffs(after).reversed(), place.at)
  var due: List<Text> = match (is_crossed, was != now) {
    (true, true) => [
      "The river creeps across the {kind}, and the border with it, so it passes from {was} to {now}.",
    ]
    (true, false) => [
      "The river creeps across the {kind}, but this stretch is no longer the border, so it stays in {now}.",
    ]
    (false, true) => [
      "The border shifts in the riverbed, so the {kind} passes from {was} to {now}, though midstream doesn’t cross it.",
    ]
    (false, false) => []
  }

  // The river doesn't reach dry land in any of those ways.
  if not due.is_empty() {
    expect before.is_in_river(place.at) or after.is_in_river(place.at)
  }

  for bed in after.loops.filter(bed => is_inside(bed, place.at)) {
    lake = atlas.lakes.first_where(lake => lake.bed == bed) else panic("the loop is a lake")
    due.push("The river cuts through the neck of its loop, and the old bed becomes {lake.name}.")
    due.push("A jump moves no border, so the {kind} changes banks and keeps its country.")
  }

  due
}

// A farm's pocket is washed away in valleys 25 and 53. In 52, one is beside a stretch's last stone.
test "each passage opens with just the reasons that the river's two courses give" {
  set_time_limit(10m)
  atlas = Atlas(each(1, 2, 3, 25, 52, 53))
  for place in atlas.places {
    for passage in telling.passages(:place(place), atlas.surveys, atlas.lakes)[1..] {
      due = reasons_due(atlas, place, passage.chapter.from)
      rest = passage.text.strip_prefix(due.join(" "))
      expect not due.is_empty() and rest is some(more) and not more.contains("The river")
      expect passage.text.contains("The border") == due[0].starts_with("The border")
    }
  }
}
