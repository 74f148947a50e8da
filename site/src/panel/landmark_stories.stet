// The stories of lakes and bridges.
import ../rules/atlas { Atlas }
import ../rules/bridges { Bridge, Underneath }
import ../rules/lakes { Lake }
import ../rules/sheet { first_year, last_year }
import ./story_parts { NameLink, Period, StoryCard }

pub view LakeStory(atlas: Atlas, lake: Lake) {
  live last_water = lake.last_year_of_water()
  live inside = atlas.places_inside(lake)

  <StoryCard kind="oxbow lake" name={lake.name}>
    <p class="summary">"A loop of {lake.kilometers().to_fixed(1)} km, cut off in {lake.formed}."</p>
    <ol class="periods">
      <li>
        eve = max(lake.formed - 1, first_year)
        <Period
          from={eve}
          until={eve}
          title="Still the river"
          text="The Wend goes the long way round for the last time."
        />
      </li>
      <li>
        <Period
          from={lake.formed}
          until={@last_water}
          title="A lake"
          text="The river breaks through the neck. Any border that ran in the loop stays there, and is marked with stones."
        />
      </li>
      if @last_water < last_year {
        <li>
          <Period
            from={@last_water + 1}
            until={last_year}
            title="A marsh"
            text="Silt and reeds have closed the last of the open water."
          />
        </li>
      }
    </ol>
    <h3 class="eyebrow">"Put on the other bank overnight"</h3>
    if @inside.is_empty() { <p>"Nobody lived inside this loop."</p> }
    <ul class="names">
      for index in @inside { <NameLink atlas={atlas} subject={:place(index)}/> }
    </ul>
  </StoryCard>
}

table title_for(underneath: Underneath) -> Str {
  :river => "Over the river"
  :lake  => "Over a lake"
  :grass => "A dry bridge"
}

table text_for(underneath: Underneath, is_new: Bool) -> Str {
  :river | true  => "It’s opened with speeches, and is meant to last for ever."
  :river | false => "The river comes back under the arches, as if nothing had happened."
  :lake  | _     => "The river has jumped, and left only still water under the arches."
  :grass | _     => "The water has gone elsewhere. Carts still cross, and sheep shelter underneath."
}

pub view BridgeStory(bridge: Bridge) {
  <StoryCard kind="bridge" name={bridge.name}>
    <p class="summary">
      "Built in {bridge.built}, it has the river under it for {bridge.years_of_use().with_noun("year", "years")}."
    </p>
    <ol class="periods">
      for spell in bridge.spells key spell.from {
        <li>
          <Period
            from={spell.from}
            until={spell.until}
            title={title_for(spell.underneath)}
            text={text_for(spell.underneath, spell.from == bridge.built)}
          />
        </li>
      }
    </ol>
  </StoryCard>
}
