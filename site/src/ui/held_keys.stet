// The keys that act for as long as they're held. They go by position, whatever the layout.
import ../play/stroll { Controls }

type Control = forward | back | left | right | toward_ana | toward_kata | look_left | look_right

table control_of(code: Str) -> Control? {
  "KeyW" or "ArrowUp"    => :forward
  "KeyS" or "ArrowDown"  => :back
  "KeyA" or "ArrowLeft"  => :left
  "KeyD" or "ArrowRight" => :right
  "KeyE"                 => :toward_ana
  "KeyQ"                 => :toward_kata
  "KeyJ"                 => :look_left
  "KeyL"                 => :look_right
  else                   => none
}

var codes = List<Text>()

// These do nothing until they're pressed afresh.
var ignored = List<Text>()

pub live is_any_held = not @codes.is_empty()

pub live controls = Controls {
  right: held(:right) - held(:left),
  forward: held(:forward) - held(:back),
  turn: held(:toward_ana) - held(:toward_kata),
  look: held(:look_right) - held(:look_left),
}

fn held(control: Control) -> Int {
  if @codes.any(code => control_of(code) == control) { 1 } else { 0 }
}

// Returns false if it isn't one of these keys.
pub fn press(event: KeyEvent) -> Bool {
  // A Mac reports no key as released while Command is down.
  if event.meta { release_all() }
  if event.ctrl or event.alt or event.meta or control_of(event.code) is none { return false }
  event.prevent_default()
  if not event.repeat { @ignored.retain(code => code != event.code) }
  if not @codes.has(event.code) and not @ignored.has(event.code) { @codes.push(event.code) }
  true
}

pub fn release(event: KeyEvent) { @codes.retain(code => code != event.code) }
pub fn release_all() { @codes.clear() }

// So that she isn't walked straight off a doorstep that she has been sent to.
pub fn ignore_those_held() { @ignored.append(replace(edit @codes, [])) }

// A key that's let go in another window is never reported.
task release_on_blur {
  loop {
    await Window.wait_for(["blur"])
    release_all()
  }
}
