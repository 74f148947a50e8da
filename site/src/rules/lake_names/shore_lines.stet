// The curved lines along a lake's shores that its name can be written on. Each runs eastward.
import ../geometry { Point }
import ../lakes { Lake }
import ../meander { river_width }

// A name is written beside this many nodes of the bed.
const name_span = 10

// The line that's kept clear of farms for the name. It's beside the straightest part of the deep
// water.
pub fn reserved(lake: Lake) -> List<Point> {
  room = lake.bed.size - name_span
  starts = List.filled_by(room / 3, i => room / 3 + i)
  start = starts.max_by(i => geometry.straightness(lake.bed[i..i + name_span]))
    else panic("a loop is long enough")
  is_clockwise = geometry.area(lake.bed) < 0.0
  beside(lake.bed, start, if is_clockwise { -river_width } else { river_width })
}

// Every line on either shore that the name could be written on instead.
pub fn all(lake: Lake) -> List<List<Point>> {
  [-river_width, river_width].flat_map(side => {
    List.filled_by(lake.bed.size - name_span + 1, start => beside(lake.bed, start, side))
  })
}

fn beside(bed: [Point], start: Int, rightward: F64) -> List<Point> {
  line = geometry.offset(bed[start..start + name_span], _ => rightward)
  if line[0].x < line[name_span - 1].x { line } else { line.reversed() }
}
