// The keyboard's shortcuts. The map has its own keys too, while it has the focus.
import widgets/shortcuts { Command }
import ./state/calendar
import ./state/camera
import ./state/selection

pub type Action = play | earlier | later | pin | close

pub const all: List<Command<Action>> = [
  Command { id: :play, label: "Play or pause", keys: "p" },
  Command { id: :earlier, label: "A year earlier", keys: "," },
  Command { id: :later, label: "A year later", keys: "." },
  Command { id: :pin, label: "Pin the middle of the view", keys: "s" },
  Command { id: :close, label: "Close the story", keys: "escape" },
]

var listener = shortcuts.Listener()

pub fn press(key: KeyEvent) {
  chosen = @listener.press(key, all) else return
  match chosen {
    :play => calendar.play_or_pause()
    :earlier => calendar.turn_by(-1)
    :later => calendar.turn_by(1)
    :pin => selection.pin(camera.middle_of_view() else return)
    :close => selection.close()
  }
}
