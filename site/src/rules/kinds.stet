// The two kinds of place, and all of the sizes in which they differ.
import ./drawing { Typeface, farm_type, village_type }
import ./geometry { Point }

// - `spacing` keeps other sites and the woods away, and sets the size of the fields and the ring.
// - `halo` is the radius of the disc behind a stranded place's houses.
// - `ripples` is how far those reach each way. A village's have to show round its houses.
// - `drop` is how far its name is from its sign.
pub table Kind | spacing: F64 | halo: F64 | ripples: Point    | drop: F64 | typeface: Typeface {
  farm         | 46.0         | 11.0      | Point(9.0, 6.0)   | 17.0      | farm_type
  village      | 62.0         | 20.0      | Point(15.0, 10.0) | 29.0      | village_type
}

const half_name_height = 6.0

pub fn Kind.ring_radius(self) -> F64 { 0.6 * @spacing }

// A name goes below its sign, or above if it would hide the ripples.
pub fn Kind.name_y(self, ripples_at: Point?) -> F64 {
  is_in_the_way = ripples_at is some(at) and at.y + @ripples.y > @drop - half_name_height
  if is_in_the_way { -@drop } else { @drop }
}
