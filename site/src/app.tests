import test_tabs { css, wait }
import ./helpers {
  angle, at_the_gate, canvas, click_ground, enter_park, hex_at, hold, open_page, position,
  quarter_turn, samples,
}
import ./park/park
import ./play/words
import ./rules/visitor { at_gate }

with test_tabs

const coat_red = 0xd8383a

test "the first screen shows the visitor at the gate, until it's seen through her eyes" {
  tab = enter_park()
  expect position(tab) == at_the_gate and angle(tab) == "0°"
  expect hex_at(tab, 640.0, 565.0) == coat_red
  tab.press("v")
  expect hex_at(tab, 640.0, 565.0) != coat_red
}

test "the wall ahead stops her, and after a quarter turn she walks around it" {
  tab = enter_park()
  hold(tab, "right", 500ms)
  hold(tab, "up", 1s)
  expect position(tab) == "2.0 m east, 2.2 m north, 0.0 m ana"
  quarter_turn(tab)
  hold(tab, "a", 500ms)
  hold(tab, "w", 1s)
  expect position(tab) == "2.0 m east, 6.2 m north, 2.0 m kata"
  tab.press("g")
  expect position(tab) == at_the_gate and angle(tab) == "0°"
}

test "four quarter turns restore the picture, even from an odd angle and in a hurry" {
  set_time_limit(120s)
  tab = enter_park()
  if each(false, true) { tab.press("v") }
  hold(tab, "e", 300ms)
  hold(tab, "d", 300ms)
  before = samples(tab)
  quarter_turn(tab)
  expect angle(tab) == "102°" and samples(tab) != before
  for _ in 0..3 { tab.press("t") }
  wait(3s)
  expect angle(tab) == "12°" and samples(tab) == before
}

test "the slider and the buttons turn the slice, and follow each other" {
  tab = enter_park()
  tab.type("Angle of the slice", "35")
  wait(1s)
  expect angle(tab) == "35°"
  tab.click("Quarter turn toward kata")
  wait(2s)
  expect angle(tab) == "-55°" and tab.value("Angle of the slice") == "-55"
  tab.press_in("Angle of the slice", "right")
  wait(1s)
  expect angle(tab) == "-54°" and position(tab) == at_the_gate
  tab.click("Turn back to 0°")
  wait(2s)
  expect angle(tab) == "0°"
}

test "a click on the crossing of two paths walks her there" {
  tab = enter_park()
  click_ground(tab, 958.0, 600.0)
  wait(2s)
  expect position(tab) == "5.5 m east, 0.0 m north, 0.0 m ana"
}

test "a click on ground that's 41 meters ahead walks her 30, and no farther" {
  set_time_limit(120s)
  tab = enter_park()
  hold(tab, "right", 1400ms)
  click_ground(tab, 640.0, 110.0)
  wait(12s)
  expect position(tab) == "5.6 m east, 30.0 m north, 0.0 m ana"
}

test "a drag looks around without walking, and an interrupted touch does neither" {
  tab = enter_park()
  tab.finger_down(canvas(), 900.0, 300.0)
  tab.cancel_touch()
  tab.point_at(canvas(), 800.0, 300.0)
  tab.pointer_down()
  tab.point_at(canvas(), 486.0, 300.0)
  tab.pointer_up()
  wait(1s)
  expect position(tab) == at_the_gate
  hold(tab, "up", 500ms)
  expect position(tab) == "2.0 m east, 0.0 m north, 0.0 m ana"
}

test "on a phone, everything fits and nothing covers the picture" {
  (width, height) = each((360, 740), (800, 380))
  tab = enter_park()
  tab.resize(width, height)
  expect not tab.overflows_horizontally(css("html, .park, .turner"))
  for box in tab.bounding_boxes(css(".panel")) {
    expect not box.overlaps(tab.bounding_box(canvas())) and box.y + box.height <= F64(height)
  }
}

test "nothing that a stranger does at random breaks the page" {
  set_time_limit(180s)
  enter_park().run_random_steps(40)
}

test "a quarter turn shortens the front wall, and shows rose lawn to the right and blue to the left" {
  tab = enter_park()
  wall = hex_at(tab, 640.0, 490.0)

  // These are 2 and 1 meters east of the middle, and the wall reaches 1.3 meters toward ana.
  expect hex_at(tab, 743.0, 490.0) == wall
  quarter_turn(tab)
  expect hex_at(tab, 743.0, 490.0) != wall and hex_at(tab, 691.0, 490.0) == wall
  (left, right) = (tab.color_at(canvas(), 40.0, 590.0), tab.color_at(canvas(), 1240.0, 590.0))
  expect left.b > left.r + 50 and right.r > right.b + 50
}

test "a key that's held when she leaves for another window doesn't keep her walking" {
  tab = enter_park()
  tab.key_down("d")
  tab.hide()
  tab.show()
  before = position(tab)
  wait(1s)
  expect position(tab) == before
}

test "Shift+T and Q turn toward kata, and J and L look left and right" {
  tab = enter_park()
  tab.press("shift+t")
  hold(tab, "q", 500ms)
  wait(1s)
  expect angle(tab) == "-110°"
  for (key, place) in [("j", "2.0 m west"), ("l", "2.0 m east")] {
    tab.click("Back to the gate")
    hold(tab, key, 1s)
    hold(tab, "up", 500ms)
    expect position(tab).starts_with(place)
  }
}

// At the height of her head, the pearl bulges 2.05 meters from its middle, which is 5.5 meters
// north.
test "the pearl stops her, until she steps out of its reach toward ana" {
  tab = enter_park()
  open_page(tab, "The Pearl")
  tab.click("Go there")
  hold(tab, "up", 2s)
  expect position(tab) == "11.0 m west, 3.2 m north, 0.0 m ana"
  quarter_turn(tab)
  hold(tab, "right", 600ms)
  hold(tab, "up", 500ms)
  expect position(tab) == "11.0 m west, 5.2 m north, 2.4 m ana"
}

test "on a long walk far from home, the page stops her just where the solids do" {
  set_time_limit(180s)
  tab = enter_park()
  quarter_turn(tab)
  var walker = at_gate.turned(900), ana_meters = List<Int>()
  for (key, seconds, across, north) in [
    ("d", 3, 1, 0), ("w", 4, 0, 1), ("s", 6, 0, -1), ("w", 1, 0, 1), ("a", 7, -1, 0),
    ("w", 4, 0, 1), ("s", 2, 0, -1),
  ] {
    hold(tab, key, 1s * seconds)
    walker = walker.walked(park.verified.solids, across * seconds * 400, north * seconds * 400)
    expect position(tab) == words.position(walker).join(", ")
    ana_meters.push(walker.slice.fine_ana / 100_000)
  }

  expect ana_meters.any(meters => meters >= 10) and ana_meters.any(meters => meters <= -10)
}
