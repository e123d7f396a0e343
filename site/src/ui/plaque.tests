import test_tabs { BrowserTab, becomes_true, css, wait }
import ../helpers { angle, at_the_gate, enter_park, hold, open_page, position }
import ../park/park

with test_tabs

test "the guide leads her to all five prizes" {
  set_time_limit(120s)
  tab = enter_park()
  for next in ["On to The Cup", "On to The Keyhole", "On to The Nest", "On to The Slant"] {
    tab.click("Show me the way")
    wait(23s)
    tab.click(next)
  }

  expect not tab.has_text(css(".plaque"), "That's all five!")
  tab.click("Show me the way")
  wait(17s)
  expect tab.is_visible("5 of 5 prizes") and tab.has_text(css(".plaque"), "That's all five!")
  expect position(tab) == "0.0 m east, 38.5 m north, 0.0 m ana"
}

test "the guide starts from the doorstep, even in the middle of a turn" {
  tab = enter_park()
  hold(tab, "left", 500ms)
  tab.press("t")
  tab.click("Show me the way")
  wait(5s)
  expect tab.is_visible("Step 2 of 5") and angle(tab) == "90°"
  expect position(tab) == "0.0 m east, 0.0 m north, 2.2 m ana"
}

test "the guide leaves as soon as she takes over" {
  set_time_limit(120s)
  tab = enter_park()
  tab.click("Show me the way")
  hold(tab, "j", 500ms)
  expect tab.is_visible("Let me try")
  match each(0..4) {
    0 => tab.click("Let me try")
    1 => hold(tab, "q", 300ms)
    2 => tab.press("t")
    else => tab.press("r")
  }

  expect not tab.is_visible("Let me try")
  wait(5s)
  expect position(tab) == at_the_gate
}

// This is a laptop's window at 250% zoom.
test "every plaque that doesn't fit can be read to its end with the keyboard" {
  set_time_limit(180s)
  tab = enter_park()
  tab.resize(512, 260)
  var cut_off = 0
  for shown in park.exhibits {
    tab.reload()
    open_page(tab, shown.name)
    tab.click("Go there")
    if not is_cut_off(tab) { continue }
    cut_off += 1
    for _ in 0..20 {
      if not tab.is_focused(css(".plaque")) { tab.press("shift+tab") }
    }

    tab.press("end")
    expect becomes_true(2s, () => not is_cut_off(tab))
  }

  expect cut_off > 0
}

fn is_cut_off(tab: BrowserTab) -> Bool {
  (words, plaque) = (tab.bounding_box(css(".plaque p")), tab.bounding_box(css(".plaque")))
  words.y + words.height > plaque.y + plaque.height
}
