import test_tabs { css, role, wait }
import ../helpers {
  angle, at_the_gate, captions, choose_forged_sketch, copy_thin_court, enter_park, hold,
  last_notice, on_doorstep, open_page, position, quarter_turn, seal,
}

with test_tabs

test "the pearl is sketched at each size that she sees, to one scale, and only once" {
  set_time_limit(120s)
  tab = enter_park()
  open_page(tab, "The Pearl")
  expect tab.has_text(role(:tabpanel), "This page is blank.")
  tab.click("Go there")

  // Two meters from the center, a ball of radius 2.2 has a radius of 0.92.
  quarter_turn(tab)
  hold(tab, "right", 500ms)
  tab.press("r")
  wait(2s)
  open_page(tab, "The Pearl")
  expect captions(tab).size == 3 and captions(tab)[0] == "1 piece, 4.4 m wide"
  widths = tab.bounding_boxes(css(".studies polygon")).map(box => box.width)
  expect widths.map(width => (4.4 * width / widths[0]).round()) == [4.0, 3.0, 2.0]

  before = captions(tab)
  tab.click("Close")
  quarter_turn(tab)
  tab.reload()
  open_page(tab, "The Pearl")
  expect captions(tab) == before and tab.is_visible(css("[role=tab]", text: "The Pearl 3"))
}

test "choosing a sketch takes her back to where she drew it" {
  tab = enter_park()
  expect tab.texts(css(".tools .badge")) == ["1"]
  quarter_turn(tab)
  hold(tab, "right", 500ms)
  tab.press("b")
  expect captions(tab)[0] == "1 piece, 6.0 m wide"
  expect captions(tab).last()?.starts_with("2 pieces") == true
  tab.click(css(".studies li:first-child button"))
  expect not tab.is_visible(role(:dialog))
  expect angle(tab) == "0°" and position(tab) == at_the_gate
}

test "she stops walking when the sketchbook opens" {
  tab = enter_park()
  tab.key_down("d")
  tab.press("b")
  before = position(tab)
  wait(1s)
  tab.key_up("d")
  tab.press("escape")
  wait(1s)
  expect position(tab) == before and not tab.is_visible(role(:dialog))
}

test "a sketch from a turned slice has that slice's width, and leads back to its angle" {
  tab = enter_park()
  quarter_turn(tab)
  tab.press("b")
  label = tab.texts(css(".studies li:last-child small"))[0].replace("turned ", "")
  degrees = label.replace("°", "").to_float() else panic("it's a number")

  // The front and back walls are 2.6 meters deep toward ana, and are cut at a slant.
  width = 2.6 / degrees.to_radians().sin()
  expect captions(tab).last() == "2 pieces, {width.to_fixed(1)} m wide"
  tab.click(css(".studies li:last-child button"))
  expect angle(tab) == label and 45.0 < degrees < 90.0
}

test "an altered sketch can't put her in a wall, past the hedge, or in with a prize" {
  set_time_limit(120s)
  (north, words) = each(
    (260, "There's nowhere to stand"),
    (-2000, "There's nowhere to stand"),
    (400, "still has its prize"),
  )
  tab = enter_park()
  choose_forged_sketch(tab, north)
  expect position(tab) == at_the_gate
  expect tab.has_text(css(".toast"), words)
  hold(tab, "up", 1s)
  expect tab.is_visible("0 of 5 prizes")
}

test "a sketch leads back into a courtyard whose prize she has taken" {
  tab = enter_park()
  tab.store(:local, "prizes", `{"courts":["The Thin Court"]}`)
  choose_forged_sketch(tab, 400)
  expect position(tab) == "0.0 m east, 4.0 m north, 0.0 m ana" and tab.count(css(".toast")) == 0
}

test "a sketch can't lead into a built wall, or in with its prize at 0°" {
  set_time_limit(120s)
  (north, words) = each((4660, "There's nowhere to stand"), (4800, "still has its prize"))
  tab = copy_thin_court()
  seal(tab)
  choose_forged_sketch(tab, north)
  expect position(tab) == on_doorstep and last_notice(tab).contains(words)
}
