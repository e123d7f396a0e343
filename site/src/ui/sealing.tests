// Attempts, and sealing a courtyard.
import test_tabs { css, wait }
import ../helpers {
  angle, canvas, copy_thin_court, enter_plot, go_beside, go_round, hex_at, hold, is_draft,
  is_freshly_sealed, last_notice, listed_walls, on_doorstep, position, quarter_turn, rename, seal,
  shows_prize, start_again, type_wall, walk_to_plot,
}
import ../play/writing
import ../picture/scene
import ../picture/camera
import ../picture/vector

with test_tabs

test "a draft has no prize, and the way round wins and seals nothing" {
  set_time_limit(120s)
  tab = copy_thin_court()
  expect is_draft(tab) and not shows_prize(tab)
  go_round(tab)
  expect position(tab) == "0.0 m east, 49.6 m north, 0.0 m ana"
  expect is_draft(tab) and tab.count(css(".toast")) == 0 and tab.is_visible("0 of 5 prizes")
}

test "a stand-in shows during an attempt, and reaching it seals the courtyard" {
  set_time_limit(120s)
  tab = copy_thin_court()
  hold(tab, "e", 300ms)
  hold(tab, "left", 300ms)
  tab.click("Seal it")
  wait(200ms)
  expect position(tab) == on_doorstep and angle(tab) == "0°"
  pale = hex_at(tab, 640.0, 404.0)
  tab.click("Give up")
  wait(200ms)
  expect is_draft(tab) and hex_at(tab, 640.0, 404.0) != pale
  seal(tab)
  expect is_freshly_sealed(tab) and not tab.is_visible("Seal it")
}

test "a key that's still held as she's sent back doesn't walk her off the doorstep" {
  set_time_limit(120s)
  tab = copy_thin_court()
  tab.click("Seal it")
  go_beside(tab)
  tab.key_down("left")
  for _ in 0..10 {
    wait(100ms)
    tab.key_repeat("left")
  }

  tab.key_up("left")
  expect is_freshly_sealed(tab)
  hold(tab, "left", 500ms)
  expect position(tab) == "2.0 m west, 44.0 m north, 0.0 m ana"
}

test "an empty plot can't be sealed" {
  tab = enter_plot()
  tab.click("Seal it")
  expect last_notice(tab).contains("It isn't closed") and not tab.is_visible("Give up")
}

test "walls that aren't closed can't be sealed, and a jump ends an attempt" {
  set_time_limit(180s)
  tab = copy_thin_court()
  tab.type("Wall", "3")
  type_wall(tab, [270, 300, -270, 270, -40, 130], button: "Change wall")
  tab.click("Seal it")
  expect last_notice(tab).contains("It isn't closed") and not tab.is_visible("Give up")
  type_wall(tab, [270, 300, -270, 270, -50, -40])
  tab.click("Seal it")
  expect tab.is_visible("Give up")

  tab.click("Back to the gate")
  expect last_notice(tab).contains("A jump ends an attempt") and not tab.is_visible("Give up")
  walk_to_plot(tab)
  expect position(tab) == on_doorstep
  go_round(tab)
  expect position(tab) == "0.0 m east, 49.6 m north, 0.0 m ana" and is_draft(tab)
}

test "an edit in any tab, giving up or starting over ends an attempt, and a refused edit doesn't" {
  set_time_limit(180s)
  (tab, other) = (copy_thin_court(), copy_thin_court())
  tab.click("Seal it")
  tab.click("Edit")
  type_wall(tab, [0, 10, 0, 10, 0, 10])
  expect tab.is_visible("Give up")
  match each(0..5) {
    0 => type_wall(tab, [400, 410])
    1 => type_wall(other, [400, 410, 0, 10, 0, 10])
    2 => rename(tab, "Mine")
    3 => tab.click("Give up")
    else => start_again(other)
  }

  wait(200ms)
  expect not tab.is_visible("Give up")
  if position(tab) != on_doorstep { tab.click("Build a courtyard") }
  tab.focus(canvas())
  go_round(tab)
  expect position(tab) == "0.0 m east, 49.6 m north, 0.0 m ana" and is_draft(tab)
}

test "a new wall makes it a draft, and it then takes a route that gets past that wall" {
  set_time_limit(180s)
  tab = copy_thin_court()
  seal(tab)
  tab.click("Edit")
  rename(tab, "Lidded")
  expect is_freshly_sealed(tab)
  type_wall(tab, [-300, 300, -300, 300, 130, 160])
  wait(200ms)
  expect is_draft(tab) and not shows_prize(tab)

  seal(tab)
  expect position(tab) == "0.0 m east, 49.6 m north, 1.9 m ana" and not tab.is_visible("Copy link")
  tab.click("Seal it")
  go_round(tab, ana: -240)
  expect is_freshly_sealed(tab)

  tab.click("Edit")
  tab.click("Undo")
  expect listed_walls(tab).size == 4 and is_draft(tab)
}

test "an attempt goes on past two minutes, and she's told when it passes the limit" {
  set_time_limit(300s)
  tab = copy_thin_court()
  tab.resize(432, 200)
  tab.click("Seal it")
  for lap in 0..125 {
    expect tab.is_visible("Give up")
    key = if lap % 2 == 0 { "left" } else { "right" }
    tab.key_down(key)
    wait(2s)
    tab.key_up(key)
  }

  hold(tab, "right", 1s)
  expect last_notice(tab).contains("the limit of 1 km") and is_draft(tab)
}

test "on a very fast screen, turning as she walks makes at most 200 moves in a second" {
  set_time_limit(180s)
  tab = copy_thin_court()
  tab.resize(432, 200)
  tab.click("Seal it")
  tab.set_frame_rate(400)
  tab.press("t")
  hold(tab, "up", 500ms)
  tab.set_frame_rate(10)
  wait(1s)
  for (key, time) in [("right", 600ms), ("up", 900ms), ("left", 600ms)] { hold(tab, key, time) }
  expect tab.has_text(css(".plaque"), "It's sealed")
  text = tab.stored(:local, "courtyard") else panic("it's saved")
  moves = writing.read_saved(text).built.seal?.route else panic("it's sealed")
  expect 60 < moves.size <= 105
}

test "on a phone, she seals it by taps alone, and the guide follows those slanted walks" {
  set_time_limit(180s)
  tab = copy_thin_court()
  tab.resize(390, 800)
  tab.tap("Seal it")
  tab.set_frame_rate(30)
  quarter_turn(tab)
  lens = scene.Viewpoint {}.camera(camera.Screen { width: 390.0, height: 454.0 })
  for (across, north) in [(230, 170), (20, 360), (-250, 20)] {
    pixel = lens.project(vector.Vector(across, north, 0)) else panic("it's ahead")
    tab.finger_down(canvas(), pixel.x, pixel.y)
    tab.finger_up()
    wait(1200ms)
  }

  expect position(tab) == on_doorstep and tab.has_text(css(".plaque"), "It's sealed")
  tab.set_frame_rate(10)
  tab.tap("Show me the way")
  wait(4s)
  expect tab.has_text(css(".plaque"), "The prize is yours")
}
