// The key to the map, drawn with the map's own signs and styles.
import widgets/shortcuts
import ../commands
import ../map/crossings { BridgeSign, FerrySign }
import ../map/pin { PinSign }
import ../map/settlements { PlaceSign }
import ../rules/drawing { river_with_banks }
import ../rules/geometry { Point }
import ../rules/meander { river_width }

const across = "M-30 0H30"
const scrap = "M-21 -10H21Q22 12 0 12T-21 -10Z"

pub view Key() {
  <ul class="key">
    <Entry meaning="Farms in Aldermark and Serrava">
      <g class="aldermark" transform="translate(-15)">
        <Land width={30}/><PlaceSign kind={:farm}/>
      </g>
      <g class="serrava" transform="translate(15)"><Land width={30}/><PlaceSign kind={:farm}/></g>
    </Entry>
    <Entry meaning="A scrap of land on the wrong bank, with a stranded village">
      <g class="aldermark"><Land width={60}/></g>
      <rect x="-30" y="-18" width="60" height="36" fill="url(#hatching)"/>
      <g class="aldermark stranded" transform="scale(0.75)"><PlaceSign kind={:village}/></g>
    </Entry>
    <Entry meaning="A pinned spot. Tap any ground or the river for its story">
      <g class="serrava"><Land width={60}/></g>
      <g class="pin" transform="translate(0 15)"><PinSign/></g>
    </Entry>
    <Entry meaning="The outline of the scrap that the open story is in. A hectare (ha) is 100 m square">
      <g class="aldermark"><Land width={60}/></g>
      <path fill="url(#hatching)" d={scrap}/>
      <path class="scrap-glow" d={scrap}/>
      <path class="scrap-outline" d={scrap}/>
    </Entry>
    <Entry meaning="The border in midstream, which creeps">
      <Stream/>
      <path class="border floating" d={across}/>
    </Entry>
    <Entry meaning="The border in stones, which stays put">
      <path class="border fixed" d={across}/>
      <path class="stones" d="M-20 -2h4v4h-4ZM-2 -2h4v4h-4ZM16 -2h4v4h-4Z"/>
    </Entry>
    <Entry meaning="An oxbow lake, silting up into marsh">
      <path class="bed" d="M-23 9Q0 -20 23 9" stroke-width="12"/>
      <path class="pool" d="M-18 3Q0 -25 18 3Q0 -4 -18 3Z"/>
    </Entry>
    <Entry meaning="The river’s old courses, ten years apart">
      <path
        class="old-courses"
        d="M-28 14Q0 -44 28 14M-24 14Q0 -32 24 14M-20 14Q0 -20 20 14M-16 14Q0 -8 16 14"
      />
    </Entry>
    <Entry meaning="A flooded farm, moved ashore. Ripples mark its site">
      <g class="aldermark">
        <Land width={60}/>
        <g transform="translate(0 10)"><Stream/></g>
        <g transform="translate(5 -8)"><PlaceSign kind={:farm} ripples_at={Point(-10.0, 16.0)}/></g>
      </g>
    </Entry>
    <Entry meaning="A bridge, a ferry, and a flooded farm with no dry ground of its own near">
      <Stream/>
      <g transform="translate(-19) rotate(90) scale(0.85)"><BridgeSign/></g>
      <FerrySign/>
      <g class="aldermark awash" transform="translate(19)"><PlaceSign kind={:farm}/></g>
    </Entry>
  </ul>
  <div class="wide-only">
    <h3 class="eyebrow">"Keyboard"</h3>
    <shortcuts.Sheet commands={commands.all}/>
  </div>
}

view Entry(meaning: Str, children: view()) {
  <li><svg viewBox="-30 -18 60 36" aria-hidden="true">children()</svg>{meaning}</li>
}

view Land(width: Int) {
  <rect class="land" x={-width / 2} y="-18" width={width} height="36"/>
}

view Stream() {
  <path class="river banks" d={across} stroke-width={river_with_banks}/>
  <path class="river shallows" d={across} stroke-width={river_width}/>
}
