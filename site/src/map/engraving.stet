// The paths of the hills, woods and fields. They're ornament, and are the same in every year.
import math { pi }
import random { Rng }
import extra/perlin
import ../rules/atlas { Atlas }
import ../rules/drawing
import ../rules/geometry { Point }
import ../rules/roads
import ../rules/sheet
import ../rules/survey { Bank, Country }
import ./paths { pair }

// Shapes to fill, and the strokes that are drawn over them.
pub data Drawing { shapes: Text = "", strokes: Text = "" }

const tree_spacing = 15.0
const country_names = Country.all.flat_map(drawing.country_name_points)

// Each row of hills is a drawing of its own, so that it can hide the feet of the row behind.
pub fn hills(atlas: Atlas) -> List<Drawing> {
  var rng = random.new(atlas.number)
  rows = [28.0, 56.0, 84.0, 112.0] + [76.0, 50.0, 24.0, -2.0].map(inset => sheet.height - inset)
  rows.map(y => row_of_hills(y, atlas, edit rng))
}

fn row_of_hills(y: F64, atlas: Atlas, edit rng: Rng) -> Drawing {
  var row = Drawing {}, x = 60.0 * rng.float()
  while x < sheet.width {
    foot = Point(x, y + 16.0 * rng.float() - 8.0)
    reach = 24.0 + 18.0 * rng.float()
    if not atlas.roads.any(road => road.is_near(foot, reach + 10.0)) { row.add_hill(foot, reach) }
    x += reach + 42.0 + 50.0 * rng.float()
  }

  row
}

// A hill in profile, shaded on its eastern side.
fn Drawing.add_hill(edit self, foot: Point, reach: F64) {
  skyline = List.filled_by(17, i => {
    across = F64(i) / 8.0 - 1.0
    foot + Point(across, -0.38 * (1.0 + (pi * across).cos())) * reach
  })

  @shapes.add(paths.curve(skyline))
  for top in skyline[9..15] {
    drop = 0.7 * (foot.y - top.y) + 1.5
    @strokes.add(paths.line([top, top + Point(-0.3, 1.0) * drop]))
  }
}

pub fn woods(atlas: Atlas) -> Drawing {
  cover = perlin.Noise { grid_spacing: 300.0, seed: atlas.number, octaves: 2 }
  var rng = random.new(atlas.number), trees = Drawing {}
  for row in 9..72 {
    for column in 0..280 {
      jitter = Point(rng.float() + F64(row % 2), rng.float()) * 0.5
      at = (Point(F64(column), F64(row)) + jitter) * tree_spacing

      // Woods are thickest far from the river, where they're left to grow.
      shelter = (at.y - sheet.middle).abs() / sheet.middle
      if cover.sample(at.x, at.y) + 0.5 * shelter < 0.58 + 0.15 * rng.float() { continue }
      if not is_open_ground(at, atlas) { continue }
      trees.shapes.add(
        "M{pair(at)}m-2.5 1a2.8 2.8 0 0 1 -.5 -5.4a3 3 0 1 1 6 0a2.8 2.8 0 0 1 -.5 5.4Z"
      )
      trees.strokes.add("M{pair(at)}v4h3")
    }
  }

  trees
}

fn is_open_ground(at: Point, atlas: Atlas) -> Bool {
  not atlas.roads.any(road => road.is_near(at, 10.0))
    and Bank.all.all(side => (roads.highway_at(side, at.x).y - at.y).abs() > 12.0)
    and not atlas.places.any(place => place.at.is_near(at, place.kind.spacing + 4.0))
    and not country_names.any(
      name => (name.x - at.x).abs() < 145.0 and (name.y - at.y).abs() < 22.0
    )
}

// A patchwork of fields round each place, some of which are plowed.
pub fn fields(atlas: Atlas) -> Drawing {
  var rng = random.new(atlas.number), patchwork = Drawing {}
  for place in atlas.places {
    angle = pi * rng.float()
    along = Point(angle.cos(), angle.sin()) * (0.6 * place.kind.spacing)
    across = along.rightward() * (0.38 * place.kind.spacing)
    for i in 0..8 {
      if rng.chance(0.35) { continue }
      corner = place.at + across * F64(i / 2 - 2)
      length = (0.7 + 0.5 * rng.float()) * if i % 2 == 0 { 1.0 } else { -1.0 }
      patchwork.add_field(corner, along * length, across, is_plowed: rng.chance(0.5))
    }
  }

  patchwork
}

fn Drawing.add_field(
  edit self,
  corner: Point,
  along: Point,
  across: Point,
  is_plowed: Bool = false,
) {
  @shapes.add(paths.rings([[corner, corner + along, corner + along + across, corner + across]]))
  if not is_plowed { return }
  for furrow in 1..5 {
    start = corner + across * (F64(furrow) / 5.0)
    @strokes.add(paths.line([start, start + along]))
  }
}
