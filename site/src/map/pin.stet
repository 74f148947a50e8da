// The mark on the spot whose story is open.
import ../rules/spots { Spot }
import ./paths

pub view Pin(spot: Spot) {
  <g class="pin" transform={paths.moved_to(spot.point())}><PinSign/></g>
}

// Its point is at the origin.
pub view PinSign() {
  <path d="M0 0C-2 -9 -9 -13 -9 -21a9 9 0 1 1 18 0C9 -13 2 -9 0 0Z"/>
  <circle cy="-21" r="3.2"/>
}
