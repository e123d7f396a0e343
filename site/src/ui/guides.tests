// "Show me the way", at the five courtyards and at a built one.
import test_tabs { css, wait }
import ../helpers {
  angle, at_the_gate, copy_thin_court, enter_park, hold, is_freshly_sealed, position, seal,
  start_again, type_wall,
}

with test_tabs

test "the guide leads her to all five prizes" {
  set_time_limit(120s)
  tab = enter_park()
  for next in ["On to The Cup", "On to The Keyhole", "On to The Nest", "On to The Slant"] {
    tab.click("Show me the way")
    wait(23s)
    tab.click(next)
  }

  expect not tab.has_text(css(".plaque"), "That's all five!")
  tab.click("Show me the way")
  wait(17s)
  expect tab.is_visible("5 of 5 prizes") and tab.has_text(css(".plaque"), "That's all five!")
  expect position(tab) == "0.0 m east, 38.5 m north, 0.0 m ana"
}

test "the guide starts from the doorstep, even in the middle of a turn" {
  tab = enter_park()
  hold(tab, "left", 500ms)
  tab.press("t")
  tab.click("Show me the way")
  wait(5s)
  expect tab.is_visible("Step 2 of 5") and angle(tab) == "90°"
  expect position(tab) == "0.0 m east, 0.0 m north, 2.2 m ana"
}

test "the guide leaves as soon as she takes over" {
  set_time_limit(120s)
  tab = enter_park()
  tab.click("Show me the way")
  hold(tab, "j", 500ms)
  expect tab.is_visible("Let me try")
  match each(0..4) {
    0 => tab.click("Let me try")
    1 => hold(tab, "q", 300ms)
    2 => tab.press("t")
    else => tab.press("r")
  }

  expect not tab.is_visible("Let me try")
  wait(5s)
  expect position(tab) == at_the_gate
}

test "after a reload the guide takes its prize, and starting over puts that back" {
  set_time_limit(180s)
  tab = copy_thin_court()
  seal(tab)
  tab.reload()
  tab.click("Build a courtyard")
  tab.click("Show me the way")
  wait(2s)
  expect position(tab).ends_with("2.4 m ana") and angle(tab) == "90°"
  wait(2s)
  expect tab.has_text(css(".plaque"), "The prize is yours") and tab.is_visible("0 of 5 prizes")

  start_again(tab)
  tab.click("Build a courtyard")
  wait(200ms)
  expect is_freshly_sealed(tab)
}

test "the guide leaves when she takes over, or when another tab changes the walls" {
  set_time_limit(180s)
  (tab, other) = (copy_thin_court(), copy_thin_court())
  seal(tab)
  tab.click("Show me the way")
  hold(tab, "j", 1s)
  expect tab.is_visible("Let me try")
  if each(false, true) {
    tab.click("Let me try")
  } else {
    type_wall(other, [400, 410, 0, 10, 0, 10])
  }

  wait(100ms)
  before = position(tab)
  wait(3s)
  expect position(tab) == before and not tab.is_visible("Let me try")
}
