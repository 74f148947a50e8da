// The scrap that the open story's place or spot is in. The map and the story share it.
import ../rules/scraps { Scrap }
import ./calendar
import ./selection
import ./valley

pub live scrap = find()

fn find() -> Scrap? {
  (atlas, subject) = (try valley.atlas, try selection.subject)
  if subject is :lake(_) | :bridge(_) { return none }
  atlas.value.scrap_at(atlas.value.location(subject), calendar.year)
}
