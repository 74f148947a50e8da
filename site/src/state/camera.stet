// Which part of the sheet is in view.
import page
import extra/zoomable { Zoom, Zoomable }
import ../rules/geometry { Point }
import ../rules/sheet

// At this many pixels to a unit of the sheet, the names of farms can be read.
const reading_size = 0.86

const most_scale = 24.0

pub var zoom = Zoom.new()

pub view Frame(children: view()) {
  <Zoomable label="Map of the valley" zoom={edit @zoom} most={most_scale} wheel_zooms={true}>
    children()
  </Zoomable>
}

// The scale at which names can be read, and the sheet fills the frame.
fn reading_scale() -> F64 {
  frame = page.rect(".plate") else return 1.0
  size = max(reading_size, frame.height / sheet.height)
  min(size * sheet.width / frame.width, most_scale)
}

pub fn jump_to(point: Point) {
  @zoom = Zoom.new(scale: reading_scale(), x: point.x / sheet.width, y: point.y / sheet.height)
}
