import test_tabs { BrowserTab, css, role, wait }
import ../helpers {
  angle, at_the_gate, click_ground, enter_park, hold, position, quarter_turn, saved_book, score,
  start_again, take_first_prize,
}

with test_tabs

test "starting over asks first, and then leaves only the sketch from the gate" {
  tab = enter_park()
  tab.store(:local, "prizes", `{"courts":["The Cup"]}`)
  quarter_turn(tab)
  tab.click("How it works")
  tab.click("Start over…")
  tab.click("Cancel")
  tab.click("Close")
  expect tab.is_visible("1 of 5 prizes") and tab.texts(css(".tools .badge")) != ["1"]

  tab.press("?")
  tab.click("Start over…")
  tab.click("Start over")
  wait(300ms)
  expect tab.is_visible("0 of 5 prizes") and tab.texts(css(".tools .badge")) == ["1"]
  expect angle(tab) == "0°" and not tab.is_visible(role(:dialog))
}

test "after starting over at the gate, she sketches the court in front of her" {
  tab = enter_park()
  start_again(tab)
  expect tab.texts(css(".tools .badge")) == ["1"]
}

test "whatever came before, starting over leaves the sketchbook of a first visit" {
  set_time_limit(120s)
  tab = enter_park()
  first = tab.stored(:local, "sketchbook") else panic("she sketches from the gate")
  if each(false, true) { tab.store(:local, "prizes", `{"courts":["The Cup"]}`) }
  tab.click(
    each("Quarter turn toward ana", "Go to The Nest", "Show me the way", "See through her eyes")
  )
  wait(500ms)
  if each(false, true) { tab.press("g") }
  start_again(tab)
  expect tab.stored(:local, "sketchbook") == first
}

fn expect_first_visit(tab: BrowserTab) {
  expect position(tab) == at_the_gate and angle(tab) == "0°"
  expect score(tab) == ["0 of 5 prizes"] and not tab.is_visible("Let me try")
  expect tab.texts(css(".tools .badge")) == ["1"]
}

test "starting over takes another tab out of the courtyard whose prize it puts back" {
  set_time_limit(180s)
  (first, second) = (enter_park(), enter_park())
  take_first_prize(first)
  hold(first, "down", 300ms)
  expect position(first) == "0.0 m east, 4.3 m north, 0.0 m ana"
  expect second.is_visible("1 of 5 prizes")
  start_again(second)
  for tab in [first, second] { expect_first_visit(tab) }

  hold(first, "up", 2s)
  expect position(first) == "0.0 m east, 2.2 m north, 0.0 m ana"
  expect first.is_visible("0 of 5 prizes")
}

test "starting over dismisses another tab's guide, even though no prize was taken" {
  set_time_limit(180s)
  (first, second) = (enter_park(), enter_park())
  book = first.stored(:local, "sketchbook") else panic("she sketches from the gate")
  first.click("Go to The Cup")
  first.click("Show me the way")
  wait(6500ms)
  expect first.is_visible("Step 3 of 5")
  start_again(second)
  expect_first_visit(first)
  wait(20s)
  expect_first_visit(first)
  expect first.stored(:local, "sketchbook") == book
}

type Pastime = holding_keys | walking | turning | guided | resting_in_court
type Room = always | only_at_the_end | never_until_after

fn begin(pastime: Pastime, tab: BrowserTab) {
  if pastime == :resting_in_court { return take_first_prize(tab) }
  tab.click("Go to The Nest")
  match pastime {
    :holding_keys => for key in ["d", "e"] { tab.key_down(key) }
    :walking => click_ground(tab, 1200.0, 300.0)
    :turning => for _ in 0..8 { tab.press("t") }
    else => tab.click("Show me the way")
  }

  wait(300ms)
}

// The tab saves whatever it still holds, and none of that is from before.
fn expect_nothing_to_come_back(tab: BrowserTab) {
  quarter_turn(tab)
  tab.reload()
  wait(200ms)
  book = saved_book(tab)
  expect book.sketches.size > 1 and tab.is_visible("0 of 5 prizes")
  expect book.sketches.all(sketch => (sketch.fine_east, sketch.north, sketch.fine_ana) == (0, 0, 0))
}

test "whatever another tab is doing, and however full the storage is, it starts over too" {
  set_time_limit(180s)
  (pastime, room) = (Pastime.all[each(0..5)], Room.all[each(0..3)])
  (first, second) = (enter_park(), enter_park())
  first.set_storage_full(room != :always)
  begin(pastime, first)
  first.set_storage_full(room == :never_until_after)
  start_again(second)
  wait(4s)
  for tab in [first, second] { expect_first_visit(tab) }

  first.set_storage_full(false)
  expect_nothing_to_come_back(first)
}

// A frozen tab isn't told of changes to the storage.
fn start_over_unheard_by(tab: BrowserTab) {
  other = enter_park(browser: "copy")
  for key in tab.stored_keys(:local) { other.store(:local, key, tab.stored(:local, key)) }
  start_again(other)
  for key in tab.stored_keys(:local) + other.stored_keys(:local) {
    tab.store(:local, key, other.stored(:local, key), is_heard: false)
  }
}

test "a tab that slept through starting over does so before it can sketch or win anything" {
  set_time_limit(180s)
  tab = enter_park()
  begin(:resting_in_court, tab)
  start_over_unheard_by(tab)
  tab.key_down(each("up", "e", "v"))
  wait(1s)
  expect_first_visit(tab)
  expect_nothing_to_come_back(tab)
}
