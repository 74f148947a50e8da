import ./map/map { ValleyMap }
import ./overview { Overview, ScaleBar }
import ./panel/front_page { FrontPage }
import ./panel/gazetteer { IndexButton }
import ./panel/landmark_stories { BridgeStory, LakeStory }
import ./panel/place_story { PlaceStory }
import ./rules/atlas { Atlas }
import ./rules/geometry { Point }
import ./rules/sheet
import ./state/calendar
import ./state/camera
import ./state/selection
import ./timeline { Timeline }

var atlas: Frozen<Atlas>? = none

task survey_valley {
  // The work takes a second or two, so let the page say that it has begun.
  await sleep(50ms)
  @atlas = Frozen.of(Atlas(1))
  camera.jump_to(Point(sheet.width / 2.0, sheet.middle))
}

view Page() {
  <main class="atlas light">
    <header class="masthead">
      <h1>"The Wandering Border"</h1>
      <p>"An atlas of the river Wend, 1700–2000"</p>
      <div class="links">
        if @atlas is some(atlas) { <IndexButton atlas={atlas.value}/> }
      </div>
    </header>
    <div class="plate">
      if @atlas is some(atlas) {
        <camera.Frame><ValleyMap atlas={atlas.value} year={calendar.year}/></camera.Frame>
        <Overview/>
        <ScaleBar/>
      } else {
        <p class="surveying" role="status">"Letting the river run for three hundred years…"</p>
      }
    </div>
    <footer class="timeline">
      if @atlas is some(atlas) { <Timeline atlas={atlas.value}/> }
    </footer>
    <aside class="panel">
      if @atlas is some(atlas) { <Panel atlas={atlas.value}/> }
    </aside>
  </main>
}

view Panel(atlas: Atlas) {
  match selection.subject {
    some(:place(index)) => <PlaceStory key={index} atlas={atlas} place={atlas.places[index]}/>
    some(:lake(index)) => <LakeStory key={index} atlas={atlas} lake={atlas.lakes[index]}/>
    some(:bridge(index)) => <BridgeStory key={index} bridge={atlas.bridges[index]}/>
    none => <FrontPage atlas={atlas}/>
  }
}
