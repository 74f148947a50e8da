// The story of a farm, a village or a spot.
import ../rules/atlas { Atlas }
import ../rules/land_words
import ../rules/localities { Locality }
import ../rules/places { Place }
import ../rules/sheet
import ../rules/spots { Spot }
import ../rules/story { Story }
import ../rules/telling
import ../state/calendar
import ../state/outlined
import ../state/selection
import ./story_parts { NameLink, Period, StoryCard }

pub view PlaceStory(atlas: Atlas, place: Place) {
  live locality = Locality.place(copy place)

  <StoryCard kind={place.kind.name} name={place.name}>
    <History atlas={atlas} locality={@locality}/>
  </StoryCard>
}

pub view SpotStory(atlas: Atlas, spot: Spot) {
  live locality = atlas.locality(spot)

  <StoryCard kind="spot" name={atlas.name(:spot(spot))}>
    <p class="position">{spot.position()}</p>
    <History atlas={atlas} locality={@locality}/>
  </StoryCard>
}

view History(atlas: Atlas, locality: Locality) {
  live passages = telling.passages(locality, atlas.surveys, atlas.lakes)
  live now = locality.story().standing_in(calendar.year)

  <p class="now {@now.country.name}">{telling.year_line(locality, @passages, calendar.year)}</p>
  <p class="summary">{telling.summary(locality)}</p>
  <Ribbon story={locality.story()}/>
  if locality.story().years_stranded() > 0 { <ScrapNote atlas={atlas}/> }
  <ol class="periods">
    for passage in @passages key passage.chapter.from {
      standing = passage.chapter.state
      <li class="{standing.country.name}" class.stranded={standing.is_stranded()}>
        <Period
          from={passage.chapter.from}
          until={passage.chapter.until}
          title={telling.standing_text(standing)}
          text={passage.text}
        />
      </li>
    }
  </ol>
  <div class="actions">
    <button on.click={selection.visit_next_curiosity(atlas)}>"Find another story"</button>
  </div>
}

// This keeps its height in every year, so that the chapters below it stay still.
view ScrapNote(atlas: Atlas) {
  <div class="scrap-note" tabindex="-1">
    if outlined.scrap is some(scrap) {
      others = atlas.places_in(scrap)
        .filter(index => selection.subject != :place(index))
        .sorted_by(index => atlas.places[index].name[..])
      <p>
        "In a scrap of " <b>{land_words.size_text(scrap.hectares)}</b>
        if not others.is_empty() {
          ", with"
        } else if selection.subject is some(:spot(_)) {
          ", with no place in it."
        } else {
          ", with no other place in it."
        }
      </p>
      <ul class="names">
        for index in others { <NameLink atlas={atlas} subject={:place(index)}/> }
      </ul>
    } else {
      <p class="hint">"On its own country’s bank this year."</p>
    }
  </div>
}

// The three centuries as a band in the countries' colors, with a needle at the year.
view Ribbon(story: Story) {
  live countries = Set.of(story.chapters.map(chapter => chapter.state.country))

  <figure class="ribbon">
    <svg viewBox="{sheet.first_year} 0 {sheet.year_count} 26" aria-hidden="true">
      for chapter in story.chapters key chapter.from {
        <rect
          class="band {chapter.state.country.name}"
          x={chapter.from}
          y="4"
          width={chapter.length()}
          height="18"
        />
        if chapter.state.is_stranded() {
          <rect fill="url(#hatching)" x={chapter.from} y="4" width={chapter.length()} height="18"/>
        }
      }
      <rect class="needle" x={calendar.year} width="1" height="26"/>
    </svg>
    <figcaption>
      for country in @countries {
        <span class="{country.name}">
          "{story.years_in(country).with_noun("year", "years")} in {country.title}"
        </span>
      }
    </figcaption>
  </figure>
}
