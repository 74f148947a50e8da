// The signs for farms and villages.
import ../rules/places { Place }
import ../rules/sites { Kind }
import ../rules/survey { Survey }
import ./paths
import ./tappable { Caption, Tappable }

// A place takes its color from the year's survey, and not from its own story.
pub view PlaceMark(place: Place, index: Size, survey: Survey) {
  live standing = survey.standing_at(place.at)
  live ring_radius = 0.6 * place.kind.room

  <Tappable
    subject={:place(index)}
    name={place.name}
    class="place {place.kind.name} {@standing.country.name}"
    class.stranded={@standing.is_stranded()}
    class.flooded={survey.is_in_river(place.at)}
    transform={paths.moved_to(place.at)}
  >
    <circle class="target" r={@ring_radius}/>
    <PlaceSign kind={place.kind}/>
    <Caption
      subject={:place(index)}
      words={place.name}
      y={if place.kind == :farm { 17.0 } else { 29.0 }}
      ring_radius={@ring_radius}
    />
  </Tappable>
}

pub view PlaceSign(kind: Kind) {
  match kind {
    :farm => {
      <circle class="halo" r="11"/>
      <path class="houses" d="M-5 5V-1h-1.5L0 -7l6.5 6H5V5H1.4V1h-2.8V5Z"/>
    }
    :village => {
      <circle class="halo" r="20"/>
      <path
        class="houses"
        d="M-15 9V3l4.5 -4.5L-6 3V9ZM-4 9V-5L0 -16L4 -5V9H1.4V4h-2.8V9ZM6 9V2l4.5 -4.5L15 2V9Z"
      />
    }
  }
}
