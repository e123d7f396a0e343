// The things that one press of a key does.
import widgets/shortcuts { Command }
import ../rules/angle { quarter_turn }
import ../rules/visitor { at_gate }
import ./held_keys
import ./visit

pub type Action =
  | toward_ana
  | toward_kata
  | unturn
  | come_back
  | switch_camera
  | gate
  | sketchbook
  | help

pub type Overlay = sketchbook | help

pub const all: List<Command<Action>> = [
  Command { id: :toward_ana, label: "Quarter turn toward ana", keys: "t" },
  Command { id: :toward_kata, label: "Quarter turn toward kata", keys: "shift+t" },
  Command { id: :unturn, label: "Turn back to 0°", keys: "r" },
  Command { id: :come_back, label: "Back to 0 ana", keys: "h" },
  Command { id: :switch_camera, label: "See through her eyes", keys: "v" },
  Command { id: :gate, label: "Back to the gate", keys: "g" },
  Command { id: :sketchbook, label: "Open the sketchbook", keys: "b" },
  Command { id: :help, label: "How it works", keys: "?" },
]

pub var overlay: Overlay? = none

pub fn press(event: KeyEvent) {
  if event.in_text_field or held_keys.press(event) or event.repeat { return }
  if action_of(event) is some(chosen) { run(chosen) }
}

// A letter goes by its place on a QWERTY keyboard, as the held keys do. "?" goes by what's typed,
// and so does an on-screen key that has no place.
fn action_of(event: KeyEvent) -> Action? {
  key = if event.key == "?" or event.code.is_empty() {
    event.key
  } else {
    (try event.code.strip_prefix("Key")).lower_ascii()
  }

  shortcuts.Listener().press(KeyEvent { ..event, key }, all)
}

pub fn run(chosen: Action) {
  match chosen {
    :toward_ana => visit.turn_by(quarter_turn)
    :toward_kata => visit.turn_by(-quarter_turn)
    :unturn => visit.turn_to(0)
    :come_back => visit.come_back()
    :switch_camera => visit.switch_camera()
    :gate => visit.go_to(at_gate)
    :sketchbook => open(:sketchbook)
    :help => open(:help)
  }
}

fn open(chosen: Overlay) {
  held_keys.release_all()
  @overlay = chosen
}

pub fn close_overlay() { @overlay = none }
