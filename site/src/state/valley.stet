// Which valley is open. The address holds its number, the year and the open story, so that a
// reload or a friend gets the same page of the atlas.
import router
import ../rules/atlas { Atlas, Subject }
import ../rules/spots { Spot }
import ./calendar
import ./camera
import ./selection

const usual_number: u32 = 1

pub live number = u32.of(number_in_address("valley") else usual_number) else usual_number

// This is none while the valley is being worked out.
pub var atlas: Frozen<Atlas>? = none

fn number_in_address(name: Str) -> Int? { router.query(name)?.to_int() }

fn subject_in_address(opened: Atlas) -> Subject? {
  if opened.find(router.query("story") else "") is some(named) { return named }
  :spot(try Spot.parse(try router.query("spot")))
}

task open_valley {
  restart on @number

  calendar.pause()
  selection.reset()
  @atlas = none

  // The work takes a second or two, so let the page say that it has begun.
  await sleep(50ms)
  opened = Atlas(@number)
  calendar.turn_to(number_in_address("year") else calendar.opening_year)
  if subject_in_address(opened) is some(subject) {
    selection.open(subject)
    camera.jump_to(opened.viewpoint(subject, calendar.year))
  } else {
    camera.jump_to(opened.liveliest_point(calendar.year))
  }

  @atlas = Frozen.of(opened)
}

// Browsers limit how often the address can change, but the router keeps within that by itself.
task update_address {
  run while @atlas?.number == @number
  restart on calendar.year, selection.subject

  if selection.subject is some(:spot(spot)) {
    router.replace("?valley={@number}&year={calendar.year}&spot={spot.east},{spot.south}")
  } else if selection.subject is some(subject) and @atlas is some(opened) {
    router.replace("?valley={@number}&year={calendar.year}&story={opened.value.name(subject)}")
  } else {
    router.replace("?valley={@number}&year={calendar.year}")
  }
}
