import test_tabs { css, role, wait }
import ../helpers { angle, enter_park, quarter_turn, start_again }

with test_tabs

test "starting over asks first, and then leaves only the sketch from the gate" {
  tab = enter_park()
  tab.store(:local, "prizes", `{"courts":["The Cup"]}`)
  quarter_turn(tab)
  tab.click("How it works")
  tab.click("Start over…")
  tab.click("Cancel")
  tab.click("Close")
  expect tab.is_visible("1 of 5 prizes") and tab.texts(css(".tools .badge")) != ["1"]

  tab.press("?")
  tab.click("Start over…")
  tab.click("Start over")
  wait(300ms)
  expect tab.is_visible("0 of 5 prizes") and tab.texts(css(".tools .badge")) == ["1"]
  expect angle(tab) == "0°" and not tab.is_visible(role(:dialog))
}

test "after starting over at the gate, she sketches the court in front of her" {
  tab = enter_park()
  start_again(tab)
  expect tab.texts(css(".tools .badge")) == ["1"]
}

test "whatever came before, starting over leaves the sketchbook of a first visit" {
  set_time_limit(120s)
  tab = enter_park()
  first = tab.stored(:local, "sketchbook") else panic("she sketches from the gate")
  if each(false, true) { tab.store(:local, "prizes", `{"courts":["The Cup"]}`) }
  tab.click(
    each("Quarter turn toward ana", "Go to The Nest", "Show me the way", "See through her eyes")
  )
  wait(500ms)
  if each(false, true) { tab.press("g") }
  start_again(tab)
  expect tab.stored(:local, "sketchbook") == first
}

test "the help says where the letter keys are" {
  tab = enter_park()
  tab.click("How it works")
  expect tab.has_text(role(:dialog), "Every letter key goes by position, whatever it types.")
  expect tab.has_text(role(:dialog), "The letters here are places on a QWERTY keyboard.")
}
