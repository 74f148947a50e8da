// The scrap that the open story's place or spot is in. The map and the story share it.
import ../rules/scraps { Scrap }
import ./calendar
import ./selection
import ./valley

pub live scrap = find()

fn find() -> Scrap? {
  (atlas, subject) = (try valley.atlas, try selection.subject)
  point = match subject {
    :place(index) => atlas.value.places[index].at
    :spot(spot) => spot.point()
    :lake(_) | :bridge(_) => return none
  }

  atlas.value.scrap_at(point, calendar.year)
}
