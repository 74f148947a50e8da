// The parts that every story has.
import icons { Icon }
import ../rules/atlas { Atlas, Subject }
import ../rules/sheet { Year }
import ../rules/telling
import ../state/calendar
import ../state/selection

pub view StoryCard(kind: Str, name: Str, children: view()) {
  <article class="story">
    <header>
      <hgroup>
        <p class="eyebrow">{kind}</p>
        <h2 tabindex="-1" autofocus>{name}</h2>
      </hgroup>
      <button class="ghost icon" aria-label="Close the story" on.click={selection.close()}>
        <Icon name={icons.x}/>
      </button>
    </header>
    children()
  </article>
}

// A run of years, which is marked while the map is in it, and takes the map to its start.
pub view Period(from: Year, until: Year, title: Str, text: Str) {
  <button
    class="plain period"
    aria-current={if from <= calendar.year <= until { "true" }}
    on.click={calendar.turn_to(from)}
  >
    <span class="years">{telling.years_text(from, until)}</span>
    <strong>{title}</strong>
    <span>{text}</span>
  </button>
}

pub view NameLink(atlas: Atlas, subject: Subject) {
  <li>
    <button class="link" on.click={selection.visit(atlas, subject)}>{atlas.name(subject)}</button>
  </li>
}
