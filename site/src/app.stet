import ./commands
import ./map/map { ValleyMap }
import ./overview { Overview, ScaleBar }
import ./panel/front_page { FrontPage }
import ./panel/gazetteer { IndexButton }
import ./panel/landmark_stories { BridgeStory, LakeStory }
import ./panel/place_story { PlaceStory, SpotStory }
import ./rules/atlas { Atlas }
import ./state/calendar
import ./state/camera
import ./state/selection
import ./state/valley
import ./timeline { Timeline }

view Page() {
  <main class="atlas light" on.keydown={commands.press(event)}>
    <header class="masthead">
      <h1>"The Wandering Border"</h1>
      <p>"An atlas of the river Wend, 1700–2000"</p>
      <div class="links">
        if valley.atlas is some(atlas) {
          <IndexButton atlas={atlas.value}/>
          <a href="?valley={valley.number +% 1}">"Another valley"</a>
        }
      </div>
    </header>
    <div class="plate">
      if valley.atlas is some(atlas) {
        <camera.Frame><ValleyMap atlas={atlas.value} year={calendar.year}/></camera.Frame>
        <Overview/>
        <ScaleBar/>
      } else {
        <p class="surveying" role="status">"Letting the river run for three hundred years…"</p>
      }
    </div>
    <footer class="timeline">
      if valley.atlas is some(atlas) { <Timeline atlas={atlas.value}/> }
    </footer>
    <aside class="panel">
      if valley.atlas is some(atlas) { <Panel atlas={atlas.value}/> }
    </aside>
  </main>
}

view Panel(atlas: Atlas) {
  match selection.subject {
    some(:place(index)) => <PlaceStory key={index} atlas={atlas} place={atlas.places[index]}/>
    some(:lake(index)) => <LakeStory key={index} atlas={atlas} lake={atlas.lakes[index]}/>
    some(:bridge(index)) => <BridgeStory key={index} atlas={atlas} bridge={atlas.bridges[index]}/>
    some(:spot(spot)) => <SpotStory key={spot.position()} atlas={atlas} spot={spot}/>
    none => <FrontPage atlas={atlas}/>
  }
}
