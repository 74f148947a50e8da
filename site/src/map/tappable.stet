import ../rules/atlas { Subject }
import ../state/selection

// Something on the map that has a story. It isn't a stop for the Tab key, since there are far too
// many. The panel's lists lead to the same stories.
pub view Tappable(subject: Subject, name: Str, children: view(), ...g) {
  <g
    role="button"
    tabindex="-1"
    aria-label={name}
    aria-pressed={selection.subject == subject}
    on.click={selection.open(subject)}
    on.keydown.enter={selection.open(subject)}
    ...
  >
    children()
  </g>
}
