import test_tabs
import ../helpers { enter_park }

const letters: List<Text> = "abcdefghijklmnopqrstuvwxyz".chars.map(letter => "{letter}")

// Other layouts have letters in the last four places too.
const places =
  letters.map(letter => "Key{letter.upper_ascii()}") + ["Comma", "Period", "Slash", "Semicolon"]

table action_at(code: Str, shift: Bool) -> Action? {
  "KeyT" | false => :toward_ana
  "KeyT" | true  => :toward_kata
  "KeyR" | false => :unturn
  "KeyH" | false => :come_back
  "KeyV" | false => :switch_camera
  "KeyG" | false => :gate
  "KeyB" | false => :sketchbook
  _      | _     => none
}

test "a key does what its place says, whatever it types" {
  shift = each(false, true)
  for code in places {
    for key in letters + letters.map(letter => letter.upper_ascii()) + ["р", "ı", ".", "Dead"] {
      expect action_of(KeyEvent { key, code, shift }) == action_at(code, shift)
    }
  }
}

test "the question mark opens the help, wherever it is" {
  shift = each(false, true)
  for code in places + ["Digit7"] {
    expect action_of(KeyEvent { key: "?", code, shift }) == :help
  }
}

test "the browser keeps its own shortcuts" {
  plain = KeyEvent { key: each("r", "p"), code: "KeyR" }
  for event in [
    KeyEvent { ..plain, ctrl: true },
    KeyEvent { ..plain, meta: true },
    KeyEvent { ..plain, alt: true },
  ] {
    expect action_of(event) is none
  }
}

// An on-screen keyboard's keys may have no place.
expect action_of(KeyEvent { key: "h" }) == :come_back

test "each button's tooltip says what it does, and gives its key" with test_tabs {
  tab = enter_park()
  for (button, tip, keys) in [
    ("Quarter turn toward ana", "Quarter turn toward ana", "T"),
    ("Quarter turn toward kata", "Quarter turn toward kata", "Shift+T"),
    ("Turn back to 0°", "Turn back to 0°", "R"),
    ("Back to 0 ana", "Come back from ana or kata, keeping your east and north", "H"),
    ("See through her eyes", "See through her eyes", "V"),
    ("Back to the gate", "Back to the gate", "G"),
    ("Sketchbook 1", "Open the sketchbook", "B"),
    ("How it works", "How it works", "?"),
  ] {
    expect tab.attribute(button, "data-tip") == tip
    expect tab.attribute(button, "data-tip-keys") == keys
  }
}
