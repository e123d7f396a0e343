import test_tabs { BrowserTab, css, wait }
import ../helpers { angle, enter_park, hold, position, quarter_turn, start_again, take_first_prize }

with test_tabs

fn expect_first_visit(tab: BrowserTab) {
  expect position(tab) == "0.0 m east, 0.0 m north, 0.0 m ana" and angle(tab) == "0°"
  expect tab.texts(css(".prizes p")) == ["0 of 5 prizes"] and not tab.is_visible("Let me try")
  expect tab.texts(css(".tools .badge")) == ["1"]
}

test "starting over takes another tab out of the courtyard whose prize it puts back" {
  set_time_limit(180s)
  (first, second) = (enter_park(), enter_park())
  take_first_prize(first)
  hold(first, "down", 300ms)
  expect position(first) == "0.0 m east, 4.3 m north, 0.0 m ana"
  expect second.is_visible("1 of 5 prizes")
  start_again(second)
  for tab in [first, second] { expect_first_visit(tab) }

  hold(first, "up", 2s)
  expect position(first) == "0.0 m east, 2.2 m north, 0.0 m ana"
  expect first.is_visible("0 of 5 prizes")
}

test "starting over dismisses another tab's guide, even though no prize was taken" {
  set_time_limit(180s)
  (first, second) = (enter_park(), enter_park())
  book = first.stored(:local, "sketchbook") else panic("she sketches from the gate")
  first.click("Go to The Cup")
  first.click("Show me the way")
  wait(6500ms)
  expect first.is_visible("Step 3 of 5")
  start_again(second)
  expect_first_visit(first)
  wait(20s)
  expect_first_visit(first)
  expect first.stored(:local, "sketchbook") == book
}
