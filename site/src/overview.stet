// The insets in the corners of the map.
import ./rules/sheet
import ./state/camera

// The whole river in miniature, with a window that shows and sets how far along it the map is.
pub view Overview() {
  <div class="overview">
    <svg viewBox="0 0 {sheet.width} {sheet.height}" aria-hidden="true">
      <rect class="land serrava" width={sheet.width} height={sheet.height}/>
      <use class="land aldermark" href="#aldermark" fill-rule="evenodd"/>
      <use class="river banks" href="#river" stroke-width="26"/>
      <rect
        class="window"
        x={camera.west_edge * sheet.width}
        width={sheet.width / camera.zoom.scale}
        height={sheet.height}
      />
    </svg>
    <input
      type="range"
      aria-label="Distance along the valley"
      min="0"
      max="1"
      step="0.002"
      value={camera.zoom.x}
      on.input={camera.slide_to(value)}
    />
  </div>
}

const bar_meters = 500

pub view ScaleBar() {
  live share = F64(bar_meters) / sheet.meters_per_unit / sheet.width * camera.zoom.scale

  <p class="scale-bar" style.width="{100.0 * @share}%"><span>"{bar_meters} m"</span></p>
}
