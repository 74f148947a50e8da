import extra/zoomable
import ./map/map { ValleyMap }
import ./rules/atlas { Atlas }
import ./rules/sheet { Year }

var atlas = Frozen.of(Atlas(1))
var year: Year = 1850
var zoom = zoomable.Zoom.new(scale: 3.5)

view Page() {
  <main class="atlas">
    <div class="plate"><ValleyMap atlas={@atlas.value} year={@year} zoom={edit @zoom}/></div>
    <footer class="timeline">
      <output>{@year}</output>
      <input
        type="range"
        aria-label="Year"
        min={sheet.first_year}
        max={sheet.last_year}
        value={edit @year}
      />
    </footer>
  </main>
}
