// The signs for farms and villages.
import ../rules/geometry { Point }
import ../rules/places { Place }
import ../rules/signs { Footing }
import ../rules/sites { Kind }
import ../rules/survey { Survey }
import ./lettering { halo_radius, name_y, ripples_reach }
import ./paths
import ./tappable { Caption, Tappable }

// A place takes its color from the year's survey, and not from its own story.
pub view PlaceMark(place: Place, index: Size, survey: Survey, footing: Footing) {
  live standing = survey.standing_at(place.at)
  live ring_radius = 0.6 * place.kind.room
  live ripples_at = footing.ripples_from_sign(place.at)

  <Tappable
    subject={:place(index)}
    name={place.name}
    class="place {place.kind.name} {@standing.country.name}"
    class.stranded={@standing.is_stranded()}
    class.flooded={footing != :dry_site}
    class.awash={footing == :awash}
    transform={paths.moved_to(footing.sign_at(place.at))}
  >
    <circle class="target" r={@ring_radius}/>
    <PlaceSign kind={place.kind} ripples_at={@ripples_at}/>
    <Caption
      subject={:place(index)}
      words={place.name}
      y={name_y(place.kind, @ripples_at)}
      ring_radius={@ring_radius}
    />
  </Tappable>
}

// The ripples go over the halo and under the houses, so that neither mark spoils the other.
pub view PlaceSign(kind: Kind, ripples_at: Point? = none) {
  <circle class="halo" r={halo_radius(kind)}/>
  if ripples_at is some(at) { <Ripples at={at} reach={ripples_reach(kind)}/> }
  match kind {
    :farm => <path class="houses" d="M-5 5V-1h-1.5L0 -7l6.5 6H5V5H1.4V1h-2.8V5Z"/>
    :village => {
      <path
        class="houses"
        d="M-15 9V3l4.5 -4.5L-6 3V9ZM-4 9V-5L0 -16L4 -5V9H1.4V4h-2.8V9ZM6 9V2l4.5 -4.5L15 2V9Z"
      />
    }
  }
}

view Ripples(at: Point, reach: Point) {
  <g class="ripples" transform={paths.moved_to(at)}>
    for i, share in [1.0, 0.62, 0.24] key i { <ellipse rx={reach.x * share} ry={reach.y * share}/> }
  </g>
}
