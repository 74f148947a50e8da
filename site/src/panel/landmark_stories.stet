// The stories of lakes and bridges.
import ../rules/atlas { Atlas }
import ../rules/bridges { Bridge }
import ../rules/lakes { Lake }
import ../rules/spells { Cover }
import ./story_parts { NameLink, Period, StoryCard }

table lake_words(cover: Cover) -> (Str, Str) {
  :river => ("Still the river", "The Wend goes the long way round for the last time.")
  :lake  => ("A lake", "The river breaks through the neck. Any border that ran in the loop stays there, and is marked with stones.")
  :grass => ("A marsh", "Silt and reeds have closed the last of the open water.")
}

pub view LakeStory(atlas: Atlas, lake: Lake) {
  live spells = lake.spells()
  live inside = atlas.places_inside(lake)

  <StoryCard kind="oxbow lake" name={lake.name}>
    <p class="summary">"A loop of {lake.kilometers().to_fixed(1)} km, cut off in {lake.formed}."</p>
    <ol class="periods">
      for spell in @spells key spell.from {
        (title, text) = lake_words(spell.state)
        <li><Period from={spell.from} until={spell.until} title={title} text={text}/></li>
      }
    </ol>
    <h3 class="eyebrow">"Put on the other bank overnight"</h3>
    if @inside.is_empty() { <p>"Nobody lived inside this loop."</p> }
    <ul class="names">
      for index in @inside { <NameLink atlas={atlas} subject={:place(index)}/> }
    </ul>
  </StoryCard>
}

table title_for(cover: Cover) -> Str {
  :river => "Over the river"
  :lake  => "Over a lake"
  :grass => "A dry bridge"
}

table text_for(cover: Cover, is_new_bridge: Bool, is_new_lake: Bool) -> Str {
  :river | true  | _     => "It’s opened with speeches, and is meant to last for ever."
  :river | false | _     => "The river comes back under the arches, as if nothing had happened."
  :lake  | _     | true  => "The river has jumped, and left only still water under the arches."
  :lake  | _     | false => "Only the still water of an old loop is left under the arches."
  :grass | _     | _     => "The water has gone elsewhere. Carts still cross, and sheep shelter underneath."
}

pub view BridgeStory(atlas: Atlas, bridge: Bridge) {
  <StoryCard kind="bridge" name={bridge.name}>
    <p class="summary">
      "Built in {bridge.built}, it has the river under it for {bridge.years_of_use().with_noun("year", "years")}."
    </p>
    <ol class="periods">
      for spell in bridge.spells key spell.from {
        is_new_lake = bridge.is_over_new_lake(atlas.lakes, spell.from)
        <li>
          <Period
            from={spell.from}
            until={spell.until}
            title={title_for(spell.state)}
            text={text_for(spell.state, spell.from == bridge.built, is_new_lake)}
          />
        </li>
      }
    </ol>
  </StoryCard>
}
