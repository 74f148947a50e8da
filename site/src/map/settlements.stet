// The signs for farms and villages.
import ../rules/geometry { Point }
import ../rules/kinds { Kind }
import ../rules/places { Place }
import ../rules/signs { Footing }
import ../rules/survey { Survey }
import ./paths
import ./tappable { Caption, Tappable }

// A deck that has a corner this far from a sign is clear of its ring and its name.
const deck_range = 120.0

// A place takes its color from the year's survey, and not from its own story.
pub view PlaceMark(
  place: Place,
  index: Size,
  survey: Survey,
  footing: Footing,
  decks: [List<Point>],
) {
  live standing = survey.standing_at(place.at)
  live ring_radius = place.kind.ring_radius()
  live ripples_at = footing.ripples_from_sign(place.at)
  live words_y = place.kind.name_y(@ripples_at)
  live sign = footing.sign_at(place.at)
  live near_decks = decks
    .filter(deck => deck[0].is_near(@sign, deck_range))
    .map(deck => deck.map(corner => corner - @sign))

  <Tappable
    subject={:place(index)}
    name={place.name}
    class="place {place.kind.name} {@standing.country.name}"
    class.stranded={@standing.is_stranded()}
    class.flooded={footing != :dry_site}
    class.awash={footing == :awash}
    class.by-deck={not @near_decks.is_empty()}
    transform={paths.moved_to(@sign)}
  >
    <circle class="target" r={@ring_radius}/>
    <PlaceSign kind={place.kind} ripples_at={@ripples_at}/>
    <Caption subject={:place(index)} words={place.name} y={@words_y} ring_radius={@ring_radius}/>
    if not @near_decks.is_empty() {
      <OffDecks index={index} decks={@near_decks}>
        <circle r={@ring_radius}/>
        <Caption
          subject={:place(index)}
          words={place.name}
          y={@words_y}
          ring_radius={@ring_radius}
        />
      </OffDecks>
    }
  </Tappable>
}

// A place's disc and name are drawn over the bridges, but mustn't take a tap from a deck. So near
// one, their taps go to these unseen copies, which have the decks cut out of them.
view OffDecks(index: Size, decks: [List<Point>], children: view()) {
  around = "M-{deck_range} -{deck_range}H{deck_range}V{deck_range}H-{deck_range}Z"

  <clipPath id="off-decks-{index}">
    <path clip-rule="evenodd" d={around + paths.rings(decks)}/>
  </clipPath>
  <g class="off-decks" clip-path="url(#off-decks-{index})">children()</g>
}

// The ripples go over the halo and under the houses, so that neither mark spoils the other.
pub view PlaceSign(kind: Kind, ripples_at: Point? = none) {
  <circle class="halo" r={kind.halo}/>
  if ripples_at is some(at) { <Ripples at={at} reach={kind.ripples}/> }
  match kind {
    :farm => <path class="houses" d="M-5 5V-1h-1.5L0 -7l6.5 6H5V5H1.4V1h-2.8V5Z"/>
    :village => {
      <path
        class="houses"
        d="M-15 9V3l4.5 -4.5L-6 3V9ZM-4 9V-5L0 -16L4 -5V9H1.4V4h-2.8V9ZM6 9V2l4.5 -4.5L15 2V9Z"
      />
    }
  }
}

view Ripples(at: Point, reach: Point) {
  <g class="ripples" transform={paths.moved_to(at)}>
    for i, share in [1.0, 0.62, 0.24] key i { <ellipse rx={reach.x * share} ry={reach.y * share}/> }
  </g>
}
