import ./transects { Strip, Transect, transects }

fn is_border_after(survey: Survey, node: Size) -> Bool {
  survey.frontier.rings.any(ring => {
    ring.find(:afloat(node)) is some(i) and ring[(i + 1) % ring.size] is :afloat(_)
  })
}

// Whether all of the river near this point is the border.
fn is_beside_floating_border(survey: Survey, point: Point) -> Bool {
  river = survey.river()
  for node in 0..river.size - 1 {
    is_near = geometry.distance_to_segment(point, river[node], river[node + 1]) < 20.0
    if is_near and not is_border_after(survey, node) { return false }
  }

  true
}

test "the treaty holds for any ground, in every year" {
  set_time_limit(5m)
  seed: u32 = each(1, 2, 3, 9999)
  years = surveys(seed)
  var rng = random.new(seed), swept = 0, jumped = 0
  for _ in 0..200 {
    point = Point(rng.float() * sheet.width, sheet.middle + (rng.float() - 0.5) * 800.0)
    var before = years[0].standing_at(point)
    expect not before.is_stranded()
    for i in 1..years.size {
      now = years[i].standing_at(point)
      is_jumped = years[i].loops.any(bed => geometry.winding(point, bed) != 0)
      is_swept = (now.bank != before.bank) != is_jumped

      // Dry ground never changes country, and changes bank only by a cutoff.
      if now.country != before.country or is_swept { expect years[i - 1].is_in_river(point) }

      if is_swept and not is_jumped and is_beside_floating_border(years[i - 1], point) {
        expect not now.is_stranded()
        swept += 1
      }

      if is_jumped { jumped += 1 }
      before = now
    }
  }

  expect swept > 50 and jumped > 20
}

// Whether the river crept across the strip. A cutoff changes its bank without doing that.
fn is_swept(strip: Strip) -> Bool {
  (strip.after.is_north != strip.before.is_north) != (strip.loops == 1)
}

fn expect_treaty_kept(line: Transect, strip: Strip) {
  expect 0 <= strip.after.claims <= 1 and strip.loops <= 1

  has_new_country = strip.after.claims != strip.before.claims
  if not has_new_country and not is_swept(strip) { return }

  // Dry ground keeps its country. A pocket is washed away in the year in which it goes under.
  middle = (strip.west + strip.east) / 2.0
  for x in [strip.west, middle, strip.east] {
    was_wet = line.is_near(x, :river, distance: 11.0)
    expect was_wet or not is_swept(strip) and line.is_near(x, :later_river, distance: 11.0)
  }

  // Away from stones, the border moves just as the river that it floats in does.
  if line.is_near(middle, :fixed_border) { return }
  is_border_within_creep = line.is_near(middle, :floating_border, distance: 6.0)
  expect has_new_country == (is_swept(strip) and is_border_within_creep)
  if has_new_country and strip.loops == 0 {
    expect (strip.after.claims == 1) == strip.after.is_north
  }
}

// In 1818, valley 16 has a pocket whose stones are all under water, and whose side is not.
test "the treaty holds all along lines across the whole sheet, in every year" {
  set_time_limit(10m)
  years = surveys(each(1, 16, 25, 48))
  var annexed = 0, only_swept = 0, jumped = 0
  for i in 1..years.size {
    for line in transects(years[i - 1], years[i], F64(i % 8) / 2.0) {
      for strip in line.strips {
        expect_treaty_kept(line, strip)
        if strip.after.claims != strip.before.claims {
          annexed += 1
        } else if is_swept(strip) {
          only_swept += 1
        }

        if strip.loops == 1 { jumped += 1 }
      }
    }
  }

  expect annexed > 100_000 and only_swept > 10_000 and jumped > 300
}

test "the river never crosses itself, and keeps to its plain" {
  set_time_limit(5m)
  for survey in surveys(each(4, 5)) {
    river = survey.river()
    expect river.all(node => (node.y - sheet.middle).abs() <= meander.plain_reach)
    expect meander.find_neck(river, meander.river_width) is none

    // A knot that's too small to have a neck would be among near neighbors.
    for i in 1..river.size {
      for j in i + 2..min(i + 18, river.size) {
        expect geometry.crossing(river[i - 1], river[i], river[j - 1], river[j]) is none
      }
    }
  }
}
