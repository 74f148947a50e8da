// The ground and the years that the atlas covers.
import ./geometry { Point }

pub const width = 4200.0
pub const height = 1200.0
pub const middle = height / 2.0
pub const meters_per_unit = 5.0
pub const meters_across = 21_000
pub const meters_down = 6000

pub const first_year = 1700
pub const last_year = 2000
pub const year_count = last_year - first_year + 1

pub type Year = Int where first_year <= it <= last_year

// Whether the point is on the sheet, and at least `margin` from its edges.
pub fn holds(point: Point, margin: F64 = 0.0) -> Bool {
  margin <= point.x <= width - margin and margin <= point.y <= height - margin
}
