// Which part of the sheet is in view.
import page
import extra/zoomable { Zoom, Zoomable }
import ../rules/geometry { Point }
import ../rules/sheet

// At this many pixels to a unit of the sheet, the names of farms can be read.
const reading_size = 0.86

// A phone is held closer, and needs room for a whole loop.
const phone_reading_size = 0.7

const most_scale = 24.0

const flight_ms = 700.0

pub var zoom = Zoom.new()

// Where the view begins, as a share of the sheet's width.
pub live west_edge = @zoom.x - 0.5 / @zoom.scale

pub view Frame(children: view()) {
  <Zoomable label="Map of the valley" zoom={edit @zoom} most={most_scale} wheel_zooms={true}>
    children()
  </Zoomable>
}

// The scale at which names can be read, and the sheet fills the frame.
fn reading_scale() -> F64 {
  frame = page.rect(".plate") else return 1.0
  is_phone = min(frame.width, frame.height) < 450.0
  size = max(if is_phone { phone_reading_size } else { reading_size }, frame.height / sheet.height)
  (size * sheet.width / frame.width).clamp(1.0, most_scale)
}

// The view that's as nearly centered on a point as it can be, without running off the sheet.
fn view_of(point: Point, scale: F64) -> Zoom {
  frame = page.rect(".plate") else return Zoom.new()
  across = 0.5 / scale
  down = min(across * frame.height / frame.width * sheet.width / sheet.height, 0.5)
  Zoom.new(
    scale: scale,
    x: (point.x / sheet.width).clamp(across, 1.0 - across),
    y: (point.y / sheet.height).clamp(down, 1.0 - down),
  )
}

// The point of the sheet that's drawn at this pixel of the window.
pub fn point_under(x: F64, y: F64) -> Point? {
  map = try page.rect(".map")
  Point((x - map.x) / map.width * sheet.width, (y - map.y) / map.height * sheet.height)
}

pub fn middle_of_view() -> Point? {
  frame = try page.rect(".plate")
  point_under(frame.x + frame.width / 2.0, frame.y + frame.height / 2.0)
}

pub fn jump_to(point: Point) { @zoom = view_of(point, reading_scale()) }

pub fn slide_to(share: F64) {
  @zoom = view_of(Point(share * sheet.width, @zoom.y * sheet.height), @zoom.scale)
}

pub action fly_to(point: Point) {
  restart if running

  if Window.matches_media("(prefers-reduced-motion: reduce)") { return jump_to(point) }
  (from, to) = (@zoom, view_of(point, max(@zoom.scale, reading_scale())))
  start = await Window.next_frame()
  var expected = from, progress = 0.0
  while progress < 1.0 {
    progress = min((await Window.next_frame() - start) / flight_ms, 1.0)

    // If the reader has taken hold of the map, it's theirs.
    if @zoom != expected { return }
    expected = between(from, to, progress * progress * (3.0 - 2.0 * progress))
    @zoom = expected
  }
}

fn between(from: Zoom, to: Zoom, share: F64) -> Zoom {
  middle = Point(from.x, from.y).toward(Point(to.x, to.y), share)
  Zoom.new(scale: from.scale + (to.scale - from.scale) * share, x: middle.x, y: middle.y)
}
