import test_tabs { css, role, wait }
import ../helpers {
  angle, at_the_gate, captions, choose_forged_sketch, enter_park, forge_sketch, hold, open_page,
  position, quarter_turn,
}

with test_tabs

test "the pearl is sketched at each size that she sees, to one scale, and only once" {
  set_time_limit(120s)
  tab = enter_park()
  open_page(tab, "The Pearl")
  expect tab.has_text(role(:tabpanel), "This page is blank.")
  tab.click("Go there")

  // Two meters from the center, a ball of radius 2.2 has a radius of 0.92.
  quarter_turn(tab)
  hold(tab, "right", 500ms)
  tab.press("r")
  wait(2s)
  open_page(tab, "The Pearl")
  expect captions(tab).size == 3 and captions(tab)[0] == "1 piece, 4.4 m wide"
  widths = tab.bounding_boxes(css(".studies polygon")).map(box => box.width)
  expect widths.map(width => (4.4 * width / widths[0]).round()) == [4.0, 3.0, 2.0]

  before = captions(tab)
  tab.click("Close")
  quarter_turn(tab)
  tab.reload()
  open_page(tab, "The Pearl")
  expect captions(tab) == before and tab.is_visible(css("[role=tab]", text: "The Pearl 3"))
}

test "choosing a sketch takes her back to where she drew it" {
  tab = enter_park()
  expect tab.texts(css(".tools .badge")) == ["1"]
  quarter_turn(tab)
  hold(tab, "right", 500ms)
  tab.press("b")
  expect captions(tab)[0] == "1 piece, 6.0 m wide"
  expect captions(tab).last()?.starts_with("2 pieces") == true
  tab.click(css(".studies li:first-child button"))
  expect not tab.is_visible(role(:dialog))
  expect angle(tab) == "0°" and position(tab) == at_the_gate
}

test "she stops walking when the sketchbook opens" {
  tab = enter_park()
  tab.key_down("d")
  tab.press("b")
  before = position(tab)
  wait(1s)
  tab.key_up("d")
  tab.press("escape")
  wait(1s)
  expect position(tab) == before and not tab.is_visible(role(:dialog))
}

test "a damaged sketchbook is replaced, and one that can't be saved says so" {
  tab = enter_park()
  tab.store(:local, "sketchbook", `{"sketches":[{"exhibit":7}]}`)
  tab.reload()
  wait(300ms)
  tab.set_storage_full(true)
  quarter_turn(tab)
  tab.press("b")
  expect captions(tab)[0] == "1 piece, 6.0 m wide" and captions(tab).size > 1
  expect tab.is_visible("This browser couldn't save your latest sketches.")
}

test "two tabs that sketch at once both keep their sketches" {
  set_time_limit(120s)
  (first, second) = (enter_park(), enter_park())
  second.click("Go to The Slant")
  first.press("t")
  second.press("t")
  wait(2s)
  for name in ["The Thin Court", "The Slant"] {
    open_page(first, name)
    expect captions(first)[0] == "1 piece, 6.0 m wide" and captions(first).size > 2
    first.click("Close")
  }
}

test "a sketch from a turned slice has that slice's width, and leads back to its angle" {
  tab = enter_park()
  quarter_turn(tab)
  tab.press("b")
  label = tab.texts(css(".studies li:last-child small"))[0].replace("turned ", "")
  degrees = label.replace("°", "").to_float() else panic("it's a number")

  // The front and back walls are 2.6 meters deep toward ana, and are cut at a slant.
  width = 2.6 / degrees.to_radians().sin()
  expect captions(tab).last() == "2 pieces, {width.to_fixed(1)} m wide"
  tab.click(css(".studies li:last-child button"))
  expect angle(tab) == label and 45.0 < degrees < 90.0
}

test "an altered sketch can't put her in a wall, past the hedge, or in with a prize" {
  set_time_limit(120s)
  (north, words) = each(
    (260, "There's nowhere to stand"),
    (-2000, "There's nowhere to stand"),
    (400, "still has its prize"),
  )
  tab = enter_park()
  choose_forged_sketch(tab, north)
  expect position(tab) == at_the_gate
  expect tab.has_text(css(".toast"), words)
  hold(tab, "up", 1s)
  expect tab.is_visible("0 of 5 prizes")
}

test "a sketch leads back into a courtyard whose prize she has taken" {
  tab = enter_park()
  tab.store(:local, "prizes", `{"courts":["The Thin Court"]}`)
  choose_forged_sketch(tab, 400)
  expect position(tab) == "0.0 m east, 4.0 m north, 0.0 m ana" and tab.count(css(".toast")) == 0
}

test "a stored sketchbook that has two sketches alike keeps one of them" {
  tab = enter_park()
  forge_sketch(tab, "The Pearl", 0, copies: each(1, 2))
  tab.reload()
  open_page(tab, "The Pearl")
  expect captions(tab).size == 1
}

test "one damaged sketch doesn't cost her the others" {
  tab = enter_park()
  quarter_turn(tab)
  tab.press("b")
  before = captions(tab)
  text = tab.stored(:local, "sketchbook") else panic("she has sketched")
  damaged = text.replace(`"sketches":[`, `"sketches":[{"exhibit":7},`)
  tab.store(:local, "sketchbook", damaged)
  tab.reload()
  tab.press("b")
  expect before.size > 2 and captions(tab) == before
}

test "unsaved sketches are saved beside another tab's, even if that one took the last of the room" {
  set_time_limit(120s)
  (first, second) = (enter_park(), enter_park())
  for (tab, court, is_full) in [
    (first, "The Cup", true),
    (second, "The Nest", false),
    (first, "The Keyhole", true),
    (first, "The Slant", false),
  ] {
    tab.set_storage_full(is_full)
    tab.click("Go to {court}")
    wait(200ms)
  }

  first.reload()
  for name in ["The Cup", "The Nest", "The Keyhole", "The Slant"] {
    open_page(first, name)
    expect not captions(first).is_empty()
    first.click("Close")
  }
}
