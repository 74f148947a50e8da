// The signs for farms and villages.
import ../rules/geometry { Point }
import ../rules/places { Place }
import ../rules/signs { Footing }
import ../rules/sites { Kind }
import ../rules/survey { Survey }
import ./paths
import ./tappable { Caption, Tappable }

const half_name_height = 6.0

// A place takes its color from the year's survey, and not from its own story.
pub view PlaceMark(place: Place, index: Size, survey: Survey, footing: Footing) {
  live standing = survey.standing_at(place.at)
  live ring_radius = 0.6 * place.kind.room
  live ripples_at = if footing is :ashore(at) { some(place.at - at) } else { none }

  <Tappable
    subject={:place(index)}
    name={place.name}
    class="place {place.kind.name} {@standing.country.name}"
    class.stranded={@standing.is_stranded()}
    class.flooded={footing != :dry_site}
    class.awash={footing == :awash}
    transform={paths.moved_to(footing.sign_at(place.at))}
  >
    <circle class="target" r={@ring_radius}/>
    <PlaceSign kind={place.kind} ripples_at={@ripples_at}/>
    <Caption
      subject={:place(index)}
      words={place.name}
      y={name_y(place.kind, @ripples_at)}
      ring_radius={@ring_radius}
    />
  </Tappable>
}

// A name goes below its sign, or above if it would hide the ripples.
fn name_y(kind: Kind, ripples_at: Point?) -> F64 {
  below = if kind == :farm { 17.0 } else { 29.0 }
  is_in_the_way = ripples_at is some(at) and at.y + ripples_reach(kind).y > below - half_name_height
  if is_in_the_way { -below } else { below }
}

// The ripples go over the halo and under the houses, so that neither mark spoils the other.
pub view PlaceSign(kind: Kind, ripples_at: Point? = none) {
  <circle class="halo" r={if kind == :farm { 11 } else { 20 }}/>
  if ripples_at is some(at) { <Ripples at={at} reach={ripples_reach(kind)}/> }
  match kind {
    :farm => <path class="houses" d="M-5 5V-1h-1.5L0 -7l6.5 6H5V5H1.4V1h-2.8V5Z"/>
    :village => {
      <path
        class="houses"
        d="M-15 9V3l4.5 -4.5L-6 3V9ZM-4 9V-5L0 -16L4 -5V9H1.4V4h-2.8V9ZM6 9V2l4.5 -4.5L15 2V9Z"
      />
    }
  }
}

// A village's houses can overhang its site, so its ripples spread farther, to show round them.
fn ripples_reach(kind: Kind) -> Point {
  if kind == :farm { Point(9.0, 6.0) } else { Point(15.0, 10.0) }
}

view Ripples(at: Point, reach: Point) {
  <g class="ripples" transform={paths.moved_to(at)}>
    for i, share in [1.0, 0.62, 0.24] key i { <ellipse rx={reach.x * share} ry={reach.y * share}/> }
  </g>
}
