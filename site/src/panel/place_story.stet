// The story of a farm or a village.
import ../rules/atlas { Atlas }
import ../rules/places { Place }
import ../rules/sheet
import ../rules/story { Story }
import ../rules/telling
import ../state/calendar
import ../state/selection
import ./story_parts { Period, StoryCard }

pub view PlaceStory(atlas: Atlas, place: Place) {
  live passages = telling.passages(place, atlas.surveys, atlas.lakes)
  live now = place.story.standing_in(calendar.year)

  <StoryCard kind={place.kind.name} name={place.name}>
    <p class="now {@now.country.name}">{telling.year_line(place, @passages, calendar.year)}</p>
    <p class="summary">{telling.summary(place)}</p>
    <Ribbon story={place.story}/>
    <ol class="periods">
      for passage in @passages key passage.chapter.from {
        standing = passage.chapter.standing
        <li class="{standing.country.name}" class.stranded={standing.is_stranded()}>
          <Period
            from={passage.chapter.from}
            until={passage.chapter.until}
            title={telling.standing_text(standing)}
            text={passage.text}
          />
        </li>
      }
    </ol>
    <div class="actions">
      <button on.click={selection.visit_next_curiosity(atlas)}>"Find another story"</button>
    </div>
  </StoryCard>
}

// The three centuries as a band in the countries' colors, with a needle at the year.
view Ribbon(story: Story) {
  live countries = Set.of(story.chapters.map(chapter => chapter.standing.country))

  <figure class="ribbon">
    <svg viewBox="{sheet.first_year} 0 {sheet.year_count} 26" aria-hidden="true">
      for chapter in story.chapters key chapter.from {
        <rect
          class="band {chapter.standing.country.name}"
          x={chapter.from}
          y="4"
          width={chapter.length()}
          height="18"
        />
        if chapter.standing.is_stranded() {
          <rect fill="url(#hatching)" x={chapter.from} y="4" width={chapter.length()} height="18"/>
        }
      }
      <rect class="needle" x={calendar.year} width="1" height="26"/>
    </svg>
    <figcaption>
      for country in @countries {
        <span class="{country.name}">
          "{story.years_in(country).with_noun("year", "years")} in {country.title}"
        </span>
      }
    </figcaption>
  </figure>
}
