// What takes a tap on the map. A tap goes to the topmost of these, which map.stet draws in this
// order, from the bottom up. It passes through everything else.
//
// 1. The ground, which pins a spot.
// 2. A lake: its bed, its pools, and an unseen band under its name.
// 3. The river, which pins a spot, even over an old lake's bed.
// 4. A bridge: its deck, its note, and an unseen disc round it.
// 5. A place: its houses, its ripples, its halo if it's stranded, its name, and an unseen disc.
//
// There's one exception. A place's disc and name let a tap through to a bridge's deck.
import ../rules/atlas { Subject }
import ../rules/geometry { Point }
import ../rules/places { Place }
import ../rules/sheet
import ../state/camera
import ../state/selection
import ./captions { Caption }
import ./paths

// The sheet that the map's layers are drawn on. Any tap that opens no story pins a spot.
pub view TappableSheet(children: view()) {
  // A click's position is cut down to whole pixels, which can be 40 m wide, but a press's isn't.
  var pressed: Point? = none

  <svg
    class="map"
    role="presentation"
    viewBox="0 0 {sheet.width} {sheet.height}"
    pointer-events="none"
    on.pointerdown={@pressed = camera.point_under(event.client_x, event.client_y)}
    on.click={selection.pin(@pressed else return)}
  >
    // The ground overhangs the sheet, so that no sliver of a pixel is missed at an edge.
    <rect x="-10%" y="-10%" width="120%" height="120%" fill="none" pointer-events="fill"/>
    children()
  </svg>
}

// The river has no story of its own, but keeps a tap from whatever lies under it.
pub view TappableRiver(children: view()) { <g pointer-events="stroke">children()</g> }

// Something that has a story. All of it that has a fill or a stroke takes taps, even a transparent
// one. It isn't a stop for the Tab key, since there are far too many. The panel's lists lead to the
// same stories.
pub view Tappable(subject: Subject, name: Str, children: view(), ...g) {
  <g
    role="button"
    tabindex="-1"
    aria-label={name}
    pointer-events="visiblePainted"
    aria-pressed={selection.subject == subject}
    on.click={
      // Otherwise the map would pin the ground beneath it.
      event.stop_propagation()
      selection.open(subject)
    }
    on.keydown.enter={selection.open(subject)}
    ...
  >
    children()
  </g>
}

// A deck that has a corner this far from a sign is clear of its disc and its name.
const deck_range = 120.0

// A place, whose sign is its children. A clip can't take a shape's taps away without hiding it too.
// So near a deck, the disc and the name take none, and an unseen copy of them does, which has the
// decks cut out of it.
pub view TappablePlace(
  place: Place,
  index: Size,
  at: Point,
  name_y: F64,
  decks: [List<Point>],
  children: view(),
  ...Tappable,
) {
  live near_decks = decks
    .filter(deck => deck[0].is_near(at, deck_range))
    .map(deck => deck.map(corner => corner - at))
  live guise: Guise = if @near_decks.is_empty() { :usual } else { :untappable }

  <Tappable subject={:place(index)} name={place.name} transform={paths.moved_to(at)} ...>
    <DiscAndName place={place} index={index} name_y={name_y} guise={@guise}>children()</DiscAndName>
    if @guise == :untappable {
      around = "M-{deck_range} -{deck_range}H{deck_range}V{deck_range}H-{deck_range}Z"
      <clipPath id="off-decks-{index}">
        <path clip-rule="evenodd" d={around + paths.rings(@near_decks)}/>
      </clipPath>
      <g visibility="hidden" clip-path="url(#off-decks-{index})">
        <DiscAndName place={place} index={index} name_y={name_y} guise={:unseen}/>
      </g>
    }
  </Tappable>
}

// Which of a shape takes taps, in SVG's words.
table Guise  | taps: Literal {
  usual      | "visiblePainted"
  untappable | "none"
  unseen     | "fill"
}

// The children go over the disc, and under the name. The disc is the ring, once it's chosen.
view DiscAndName(place: Place, index: Size, name_y: F64, guise: Guise, children: view()) {
  radius = place.kind.ring_radius()

  <circle class.target={guise != :unseen} r={radius} pointer-events={guise.taps}/>
  children()
  <Caption
    subject={:place(index)}
    words={place.name}
    y={name_y}
    ring_radius={radius}
    pointer-events={guise.taps}
  />
}
