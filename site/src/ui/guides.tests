// "Show me the way", at the five courtyards and at a built one.
import test_tabs { BrowserTab, css, wait }
import ../helpers {
  angle, at_the_gate, copy_thin_court, enter_park, hold, is_at, is_freshly_sealed, on_doorstep,
  open_link, position, seal, start_again, type_wall,
}
import ../park/courtyard { thin_court, way_round }
import ../play/writing { forged_link }
import ../rules/route { Move }

with test_tabs

test "the guide leads her to all five prizes" {
  set_time_limit(120s)
  tab = enter_park()
  for next in ["On to The Cup", "On to The Keyhole", "On to The Nest", "On to The Slant"] {
    tab.click("Show me the way")
    wait(23s)
    tab.click(next)
  }

  expect not tab.has_text(css(".plaque"), "That's all five!")
  tab.click("Show me the way")
  wait(17s)
  expect tab.is_visible("5 of 5 prizes") and tab.has_text(css(".plaque"), "That's all five!")
  expect position(tab) == "0.0 m east, 38.5 m north, 0.0 m ana"
}

test "the guide starts from the doorstep, even in the middle of a turn" {
  tab = enter_park()
  hold(tab, "left", 500ms)
  tab.press("t")
  tab.click("Show me the way")
  wait(5s)
  expect tab.is_visible("Step 2 of 5") and angle(tab) == "90°"
  expect position(tab) == "0.0 m east, 0.0 m north, 2.2 m ana"
}

test "the guide leaves as soon as she takes over" {
  set_time_limit(120s)
  tab = enter_park()
  tab.click("Show me the way")
  hold(tab, "j", 500ms)
  expect tab.is_visible("Let me try")
  match each(0..4) {
    0 => tab.click("Let me try")
    1 => hold(tab, "q", 300ms)
    2 => tab.press("t")
    else => tab.press("r")
  }

  expect not tab.is_visible("Let me try")
  wait(5s)
  expect position(tab) == at_the_gate
}

test "Let me try ends the guide's walk at once, and lets its turn finish" {
  set_time_limit(120s)
  (time, is_walking) = each((500ms, false), (3400ms, true))
  tab = enter_park()
  tab.click("Show me the way")
  wait(time)
  tab.click("Let me try")
  before = position(tab)
  expect (before != at_the_gate) == is_walking and (angle(tab) == "90°") == is_walking
  wait(5s)
  expect is_at(tab, before, turn: "90°") and not before.ends_with("2.2 m ana")
}

test "after a reload the guide takes its prize, and starting over puts that back" {
  set_time_limit(180s)
  tab = copy_thin_court()
  seal(tab)
  tab.reload()
  tab.click("Build a courtyard")
  tab.click("Show me the way")
  wait(2s)
  expect position(tab).ends_with("2.4 m ana") and angle(tab) == "90°"
  wait(2s)
  expect tab.has_text(css(".plaque"), "The prize is yours") and tab.is_visible("0 of 5 prizes")

  start_again(tab)
  tab.click("Build a courtyard")
  wait(200ms)
  expect is_freshly_sealed(tab)
}

test "the guide leaves when she takes over, or when another tab changes the walls" {
  set_time_limit(180s)
  (tab, other) = (copy_thin_court(), copy_thin_court())
  seal(tab)
  tab.click("Show me the way")
  hold(tab, "j", 1s)
  expect tab.is_visible("Let me try")
  if each(false, true) {
    tab.click("Let me try")
  } else {
    type_wall(other, [400, 410, 0, 10, 0, 10])
  }

  wait(100ms)
  before = position(tab)
  wait(3s)
  expect position(tab) == before and not tab.is_visible("Let me try")
}

// Its route has been altered to begin with ten full turns.
fn follow_spinning_guide() -> BrowserTab {
  tab = open_link(forged_link(thin_court(), List.filled(10, Move.turn(3600)) + way_round))
  expect is_freshly_sealed(tab)
  tab.click("Show me the way")
  tab
}

test "the guide makes every turn of an altered link, and then takes its prize" {
  set_time_limit(180s)
  tab = follow_spinning_guide()
  wait(39s)
  expect position(tab) == on_doorstep and tab.is_visible("Let me try")
  wait(6s)
  expect tab.has_text(css(".plaque"), "The prize is yours")
}

test "Let me try stops those turns where they are" {
  set_time_limit(120s)
  tab = follow_spinning_guide()
  wait(5500ms)
  tab.click("Let me try")
  before = angle(tab)
  wait(3s)
  expect before != "0°" and is_at(tab, on_doorstep, turn: before)
  expect not tab.is_visible("Let me try")
}
