// The parts of the map that never change.
import ../rules/atlas { Atlas }
import ../rules/drawing { country_name_points }
import ../rules/sheet
import ../rules/survey { Country }
import ./engraving { Drawing }

// This is a picture of its own beneath the map, so the browser needn't paint it again each year.
pub view Scenery(atlas: Atlas) {
  <svg class="scenery" viewBox="0 0 {sheet.width} {sheet.height}" aria-hidden="true">
    <g class="fields"><Engraved drawing={engraving.fields(atlas)}/></g>
    <g class="woods"><Engraved drawing={engraving.woods(atlas)}/></g>
    <g class="hills">
      for i, row in engraving.hills(atlas) key i { <Engraved drawing={row}/> }
    </g>
  </svg>
}

view Engraved(drawing: Drawing) {
  <path d={drawing.shapes}/>
  <path class="strokes" d={drawing.strokes}/>
}

pub view CountryNames() {
  for country in Country.all {
    for i, at in country_name_points(country) key i {
      <text class="country-name {country.name}" x={at.x} y={at.y}>{country.title}</text>
    }
  }
}
