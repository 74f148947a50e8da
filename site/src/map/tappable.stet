import ../rules/atlas { Subject }
import ../state/selection

// Something on the map that has a story. It isn't a stop for the Tab key, since there are far too
// many. The panel's lists lead to the same stories.
pub view Tappable(subject: Subject, name: Str, children: view(), ...g) {
  <g
    role="button"
    tabindex="-1"
    aria-label={name}
    aria-pressed={selection.subject == subject}
    on.click={
      // Otherwise the map would pin the ground beneath it.
      event.stop_propagation()
      selection.open(subject)
    }
    on.keydown.enter={selection.open(subject)}
    ...
  >
    children()
  </g>
}

// The words under a sign. While it's chosen, they step down to clear the ring round it.
pub view Caption(subject: Subject, words: Str, y: F64, ring_radius: F64, ...text) {
  live is_ringed = selection.subject == subject

  <text y={if @is_ringed { ring_radius } else { y }} dy={if @is_ringed { "0.8em" }} ...>
    {words}
  </text>
}
