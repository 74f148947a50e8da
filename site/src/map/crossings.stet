// Roads, bridges and ferries.
import ../rules/atlas { Atlas }
import ../rules/bridges { Bridge }
import ../rules/geometry { Point }
import ../rules/roads { Road }
import ../rules/sheet { Year }
import ./captions { Caption }
import ./paths
import ./taps { Tappable }

const ring_radius = 25.0
const deck_reach = Point(16.0, 4.0)

// Notes on the same side of the road run together if their bridges are nearer than this.
const note_length = 76.0

pub view Roads(across: [Road]) {
  live lines = across.map(road => road.line()) + [roads.highway(:north), roads.highway(:south)]
  live path = @lines.map(line => paths.curve(line)).join("")

  <path class="road verges" d={@path}/>
  <path class="road" d={@path}/>
}

pub view Ferries(atlas: Atlas, year: Year) {
  for i, at in bridges.ferries(atlas.roads, atlas.bridges, atlas.survey(year).river(), year) key i {
    <g transform={paths.moved_to(at)}><FerrySign/></g>
  }
}

pub view FerrySign() { <path class="ferry" d="M-7 1h14l-3 4h-8ZM-1 1V-8l6 7h-6"/> }

pub view BridgeSign() {
  <rect
    class="deck"
    x={-deck_reach.x}
    y={-deck_reach.y}
    width={2.0 * deck_reach.x}
    height={2.0 * deck_reach.y}
  />
  <path class="parapets" d="M-20 -8l4 4h32l4 -4M-20 8l4 -4h32l4 4M-6 -4v-3M6 -4v-3M-6 4v3M6 4v3"/>
}

// The corners of each deck that's on the map in a year. No two decks overlap, since a bridge is
// never built within 250 m of another.
pub fn decks(bridges: [Bridge], year: Year) -> List<List<Point>> {
  bridges.filter(bridge => bridge.built <= year).map(bridge => {
    along = bridge.heading * (deck_reach.x / bridge.heading.length())
    across = bridge.heading.rightward() * deck_reach.y
    corners: List<Point> = [along + across, along - across, -along - across, across - along]
    corners.map(corner => bridge.at + corner)
  })
}

// Notes go to the east of the road, but change sides down a row of bridges that are close together.
fn has_note_to_west(bridge: Bridge, all: [Bridge]) -> Bool {
  close = all.filter(other => other.at.y < bridge.at.y and other.at.is_near(bridge.at, note_length))
  close.max_by(other => other.at.y) is some(neighbor) and not has_note_to_west(neighbor, all)
}

pub view BridgeMark(atlas: Atlas, index: Size, year: Year) {
  live note_turn = if has_note_to_west(atlas.bridges[index], atlas.bridges) { 0.0 } else { 180.0 }

  bridge = atlas.bridges[index]

  <Tappable
    subject={:bridge(index)}
    name={bridge.name}
    class="bridge"
    transform={paths.moved_to(bridge.at)}
  >
    <circle class="target" r={ring_radius}/>
    <g transform="rotate({bridge.heading.degrees()})"><BridgeSign/></g>
    if bridge.underneath(year) == :grass {
      <Caption
        subject={:bridge(index)}
        words="dry bridge"
        y={16.0}
        ring_radius={ring_radius}
        class="note"
        transform="rotate({bridge.heading.degrees() - @note_turn})"
      />
    }
  </Tappable>
}
