import ../rules/atlas { Subject }
import ../state/selection

// The words under a sign. While it's chosen, they step down to clear the ring round it.
pub view Caption(subject: Subject, words: Str, y: F64, ring_radius: F64, ...text) {
  live is_ringed = selection.subject == subject

  <text y={if @is_ringed { ring_radius } else { y }} dy={if @is_ringed { "0.8em" }} ...>
    {words}
  </text>
}
