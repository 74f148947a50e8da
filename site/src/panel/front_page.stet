// What the panel shows when no story is open.
import widgets/tabs
import ../rules/atlas { Atlas }
import ../rules/land { Land }
import ../rules/land_words
import ../rules/sheet { Year, first_year }
import ../rules/survey { Country }
import ../rules/telling
import ../state/calendar
import ../state/selection
import ./key { Key }
import ./story_parts { NameLink }

table Section | title: Str {
  this_year   | "This year"
  chronicle   | "Cutoffs"
  legend      | "Key"
}

var section = Section.this_year

pub view FrontPage(atlas: Atlas) {
  <div class="front-page" tabindex="-1">
    <p class="lead">
      "In {first_year}, "
      <b class="aldermark">"Aldermark"</b>
      " and "
      <b class="serrava">"Serrava"</b>
      " agreed that their border " <em>"follows the river when it creeps"</em> " and "
      <em>"stays put when it jumps."</em> " Nobody asked the river."
    </p>
    <p class="hint">
      "Drag the map, slide through the years, and tap a farm or any other spot for its story. "
      "Hatched land is a scrap, left on the wrong bank."
      <span class="wide-only">" S pins the middle of the view."</span>
    </p>
    <div class="actions">
      <button class="primary" on.click={calendar.play_from_start()}>
        "Watch from {first_year}"
      </button>
      <button on.click={selection.visit_next_curiosity(atlas)}>"Find a story"</button>
    </div>
    <tabs.Tabs
      id="sections"
      aria-label="Sections"
      items={Section.all}
      selected={@section}
      on.select={@section = value}
    >
      view label(item) { {item.title} }
    </tabs.Tabs>
    <tabs.Panel id="sections">
      match @section {
        :this_year => <ThisYear atlas={atlas} year={calendar.year}/>
        :chronicle => <Chronicle atlas={atlas}/>
        :legend => <Key/>
      }
    </tabs.Panel>
  </div>
}

view ThisYear(atlas: Atlas, year: Year) {
  live at_treaty = Land(atlas.survey(first_year))
  live land = Land(atlas.survey(year))

  <p class="tally">{land_words.tally_text(@land.aldermark_gain(@at_treaty))}</p>
  for country in Country.all {
    stranded =
      atlas.stranded(year).filter(i => atlas.places[i].story.standing_in(year).country == country)
    <Finds class="{country.name}" title="Cut off from {country.title}" count={stranded.size}>
      for index in stranded { <NameLink atlas={atlas} subject={:place(index)}/> }
    </Finds>
  }

  for country in Country.all { <Scraps atlas={atlas} land={@land} country={country}/> }

  lakes = atlas.open_lakes(year)

  <Finds class="lakes" title="Curved lakes" count={lakes.size}>
    for index in lakes { <NameLink atlas={atlas} subject={:lake(index)}/> }
  </Finds>

  (dry, wet) = (atlas.dry_bridges(year), atlas.wet_bridges(year))

  <Finds class="dry-bridges" title="Dry bridges" count={dry.size}>
    for index in dry { <NameLink atlas={atlas} subject={:bridge(index)}/> }
  </Finds>
  <Finds class="wet-bridges" title="Bridges over water" count={wet.size}>
    for index in wet { <NameLink atlas={atlas} subject={:bridge(index)}/> }
  </Finds>
}

view Scraps(atlas: Atlas, land: Land, country: Country) {
  sizable = land.sizable_scraps(country)

  <section class="scraps of-{country.name}">
    <h3 class="eyebrow">
      "{country.title}’s land on the wrong bank "
      <b class="count">{land_words.area_text(land.hectares_stranded(country))}</b>
    </h3>
    if sizable.is_empty() { <p class="hint">"No scrap of a hectare or more."</p> }
    <ul class="names {country.name}">
      for i, scrap in sizable key i {
        <li>
          <button class="link" on.click={selection.visit_scrap(atlas, scrap)}>
            {land_words.entry_text(atlas, scrap)}
          </button>
        </li>
      }
    </ul>
  </section>
}

view Finds(title: Str, count: Int, children: view(), ...section) {
  <section ...>
    <h3 class="eyebrow">{title} " " <b class="count">{count}</b></h3>
    if count == 0 { <p class="hint">"None in this year."</p> }
    <ul class="names">children()</ul>
  </section>
}

view Chronicle(atlas: Atlas) {
  <ol class="periods chronicle">
    for index, lake in atlas.lakes {
      names = atlas.places_inside(lake).map(i => atlas.places[i].name)
      <li class.to-come={lake.formed > calendar.year}>
        <button
          class="plain period"
          on.click={
            calendar.turn_to(lake.formed)
            selection.visit(atlas, :lake(index))
          }
        >
          <strong><span class="years">{lake.formed}</span> " {lake.name}"</strong>
          if not names.is_empty() {
            <span>"The river jumps past {telling.list_text(names)}."</span>
          }
        </button>
      </li>
    }
  </ol>
}
