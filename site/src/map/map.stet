// The map of the valley in one year.
import ../rules/atlas { Atlas }
import ../rules/geometry { Point }
import ../rules/lake_names/planner
import ../rules/sheet { Year }
import ../state/camera
import ../state/outlined
import ../state/selection
import ./countries { Border, Countries, Outline }
import ./crossings { BridgeMark, Ferries, Roads }
import ./pin { Pin }
import ./scenery { CountryNames, Scenery }
import ./settlements { PlaceMark }
import ./water { LakeName, OldCourses, Oxbow, River }

pub view ValleyMap(atlas: Atlas, year: Year) {
  // A click's position is cut down to whole pixels, which can be 40 m wide, but a press's isn't.
  var pressed: Point? = none
  live planned_labels = planner.plan(atlas)
  live labels = @planned_labels[year - sheet.first_year]
  live footings = atlas.footings(year)
  live decks = crossings.decks(atlas.bridges, year)

  <Scenery atlas={atlas}/>
  <svg
    class="map"
    role="presentation"
    viewBox="0 0 {sheet.width} {sheet.height}"
    on.pointerdown={@pressed = camera.point_under(event.client_x, event.client_y)}
    on.click={selection.pin(@pressed else return)}
  >
    <Countries survey={atlas.survey(year)}/>
    <OldCourses atlas={atlas} year={year}/>
    for index, lake in atlas.lakes if lake.formed <= year {
      <Oxbow lake={lake} label={@labels[index]} index={index} year={year}/>
    }
    for index, lake in atlas.lakes {
      if @labels[index] is some(label) {
        <LakeName name={lake.name} label={label} index={index}/>
      }
    }
    <Roads across={atlas.roads}/>
    <CountryNames/>
    <River survey={atlas.survey(year)}/>
    if outlined.scrap is some(scrap) { <Outline scrap={scrap}/> }
    <Border survey={atlas.survey(year)}/>
    <Ferries atlas={atlas} year={year}/>
    for index, bridge in atlas.bridges if bridge.built <= year {
      <BridgeMark atlas={atlas} index={index} year={year}/>
    }
    for index, place in atlas.places {
      <PlaceMark
        place={place}
        index={index}
        survey={atlas.survey(year)}
        footing={@footings[index]}
        decks={@decks}
      />
    }
    if selection.subject is some(:spot(spot)) { <Pin spot={spot}/> }
  </svg>
}
