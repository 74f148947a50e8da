// Whose story is open.
import ../rules/atlas { Atlas, Subject }
import ../rules/geometry { Point }
import ../rules/scraps { Scrap }
import ../rules/spots { Spot }
import ./calendar
import ./camera

pub var subject: Subject? = none

var curiosities_shown = 0

pub fn open(chosen: Subject) { @subject = chosen }
pub fn close() { @subject = none }

pub fn pin(point: Point) {
  if Spot.nearest(point) is some(spot) { open(:spot(spot)) }
}

// Forgets the valley that was open.
pub fn reset() {
  close()
  camera.fly_to.stop()
  @curiosities_shown = 0
}

// Opens a story from somewhere other than the map, and brings its subject into view.
pub fn visit(atlas: Atlas, chosen: Subject) {
  open(chosen)
  camera.fly_to(atlas.viewpoint(chosen, calendar.year))
}

pub fn visit_scrap(atlas: Atlas, scrap: Scrap) {
  visit(
    atlas,
    :spot(atlas.spot_in(scrap, calendar.year) else panic("a hectare has room for a spot")),
  )
}

// Visits the next of the places with the oddest stories.
pub fn visit_next_curiosity(atlas: Atlas) {
  oddest = atlas.oddest_first()
  if @subject == :place(oddest[@curiosities_shown % oddest.size]) { @curiosities_shown += 1 }
  index = oddest[@curiosities_shown % oddest.size]
  @curiosities_shown += 1
  calendar.turn_to(atlas.places[index].story.highlight())
  visit(atlas, :place(index))
}
