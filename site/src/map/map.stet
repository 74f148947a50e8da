// The map of the valley in one year. The order of its layers is also the one that taps.stet gives.
import ../rules/atlas { Atlas }
import ../rules/lake_names/planner
import ../rules/sheet { Year }
import ../state/outlined
import ../state/selection
import ./countries { Border, Countries, Outline }
import ./crossings { BridgeMark, Ferries, Roads }
import ./pin { Pin }
import ./scenery { CountryNames, Scenery }
import ./settlements { PlaceMark }
import ./taps { TappableSheet }
import ./water { LakeName, OldCourses, Oxbow, River }

pub view ValleyMap(atlas: Atlas, year: Year) {
  live planned_labels = planner.plan(atlas)
  live labels = @planned_labels[year - sheet.first_year]
  live footings = atlas.footings(year)
  live decks = crossings.decks(atlas.bridges, year)

  <Scenery atlas={atlas}/>
  <TappableSheet>
    <Countries survey={atlas.survey(year)}/>
    <OldCourses atlas={atlas} year={year}/>
    for index, lake in atlas.lakes if lake.formed <= year {
      <Oxbow lake={lake} label={@labels[index]} index={index} year={year}/>
    }
    for index, lake in atlas.lakes {
      if @labels[index] is some(label) {
        <LakeName name={lake.name} label={label} index={index}/>
      }
    }
    <Roads across={atlas.roads}/>
    <CountryNames/>
    <River survey={atlas.survey(year)}/>
    if outlined.scrap is some(scrap) { <Outline scrap={scrap}/> }
    <Border survey={atlas.survey(year)}/>
    <Ferries atlas={atlas} year={year}/>
    for index, bridge in atlas.bridges if bridge.built <= year {
      <BridgeMark atlas={atlas} index={index} year={year}/>
    }
    for index, place in atlas.places {
      <PlaceMark
        place={place}
        index={index}
        survey={atlas.survey(year)}
        footing={@footings[index]}
        decks={@decks}
      />
    }
    if selection.subject is some(:spot(spot)) { <Pin spot={spot}/> }
  </TappableSheet>
}
