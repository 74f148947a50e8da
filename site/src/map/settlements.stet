// The signs for farms and villages.
import ../rules/geometry { Point }
import ../rules/kinds { Kind }
import ../rules/places { Place }
import ../rules/signs { Footing }
import ../rules/survey { Survey }
import ./paths
import ./taps { TappablePlace }

// A place takes its color from the year's survey, and not from its own story.
pub view PlaceMark(
  place: Place,
  index: Size,
  survey: Survey,
  footing: Footing,
  decks: [List<Point>],
) {
  live standing = survey.standing_at(place.at)
  live ripples_at = footing.ripples_from_sign(place.at)

  <TappablePlace
    place={place}
    index={index}
    at={footing.sign_at(place.at)}
    name_y={place.kind.name_y(@ripples_at)}
    decks={decks}
    class="place {place.kind.name} {@standing.country.name}"
    class.stranded={@standing.is_stranded()}
    class.flooded={footing != :dry_site}
    class.awash={footing == :awash}
  >
    <PlaceSign kind={place.kind} ripples_at={@ripples_at}/>
  </TappablePlace>
}

// The ripples go over the halo and under the houses, so that neither mark spoils the other.
pub view PlaceSign(kind: Kind, ripples_at: Point? = none) {
  <circle class="halo" r={kind.halo}/>
  if ripples_at is some(at) { <Ripples at={at} reach={kind.ripples}/> }
  match kind {
    :farm => <path class="houses" d="M-5 5V-1h-1.5L0 -7l6.5 6H5V5H1.4V1h-2.8V5Z"/>
    :village => {
      <path
        class="houses"
        d="M-15 9V3l4.5 -4.5L-6 3V9ZM-4 9V-5L0 -16L4 -5V9H1.4V4h-2.8V9ZM6 9V2l4.5 -4.5L15 2V9Z"
      />
    }
  }
}

view Ripples(at: Point, reach: Point) {
  <g class="ripples" transform={paths.moved_to(at)}>
    for i, share in [1.0, 0.62, 0.24] key i { <ellipse rx={reach.x * share} ry={reach.y * share}/> }
  </g>
}
