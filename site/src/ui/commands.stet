// The things that one press of a key or a button does.
import widgets/shortcuts { Command }
import ../rules/angle { quarter_turn }
import ../rules/visitor { at_gate }
import ./held_keys
import ./visit

pub table Action | label: Str                 | keys: Str {
  toward_ana     | "Quarter turn toward ana"  | "T"
  toward_kata    | "Quarter turn toward kata" | "Shift+T"
  unturn         | "Turn back to 0°"          | "R"
  come_back      | "Back to 0 ana"            | "H"
  switch_camera  | "See through her eyes"     | "V"
  gate           | "Back to the gate"         | "G"
  sketchbook     | "Open the sketchbook"      | "B"
  help           | "How it works"             | "?"
}

pub type Overlay = sketchbook | help

pub const all: List<Command<Action>> =
  Action.all.map(id => Command { id, label: id.label, keys: id.keys.lower_ascii() })

pub var overlay: Overlay? = none

pub fn press(event: KeyEvent) {
  if event.in_text_field or held_keys.press(event) or event.repeat { return }
  if action_of(event) is some(chosen) { run(chosen) }
}

// A letter goes by its place on a QWERTY keyboard, as the held keys do. "?" goes by what's typed,
// and so does an on-screen key that has no place.
fn action_of(event: KeyEvent) -> Action? {
  key = if event.key == "?" or event.code.is_empty() {
    event.key
  } else {
    (try event.code.strip_prefix("Key")).lower_ascii()
  }

  shortcuts.Listener().press(KeyEvent { ..event, key }, all)
}

fn run(chosen: Action) {
  match chosen {
    :toward_ana => visit.turn_by(quarter_turn)
    :toward_kata => visit.turn_by(-quarter_turn)
    :unturn => visit.turn_to(0)
    :come_back => visit.come_back()
    :switch_camera => visit.switch_camera()
    :gate => visit.go_to(at_gate)
    :sketchbook => open(:sketchbook)
    :help => open(:help)
  }
}

fn open(chosen: Overlay) {
  held_keys.release_all()
  @overlay = chosen
}

pub fn close_overlay() { @overlay = none }

// The action's label is its tooltip, unless `tip` says more. It's also the button's name, unless
// the button has words that name it.
pub view CommandButton(
  does: Action,
  tip: Str? = none,
  has_words: Bool = false,
  children: view(),
  ...button,
) {
  <button
    aria-label={if has_words { none } else { does.label }}
    data-tip={tip else does.label}
    data-tip-keys={does.keys}
    on.click={run(does)}
    ...
  >
    children()
  </button>
}
