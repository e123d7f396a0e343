import math { tau }
import random
import test_tabs { BoundingBox, BrowserTab, css, wait }
import ../helpers {
  copy_thin_court, enter_in_window, go_round, hold, is_draft, last_notice, listed_walls,
  on_doorstep, position, seal, type_wall,
}

with test_tabs

// Both places are centimeters to the right and up.
fn drag_on_plan(tab: BrowserTab, from: (Int, Int), to: (Int, Int), is_by_finger: Bool = false) {
  if is_by_finger {
    tab.finger_down(css(".plan"), F64(from.0), F64(-from.1))
    tab.finger_move(css(".plan"), F64(to.0), F64(-to.1))
    return tab.finger_up()
  }

  tab.point_at(css(".plan"), F64(from.0), F64(-from.1))
  tab.pointer_down()
  tab.point_at(css(".plan"), F64(to.0), F64(-to.1))
  tab.pointer_up()
}

test "she adds, moves, stretches and removes a wall by dragging, with a mouse or on a phone" {
  set_time_limit(180s)
  is_by_finger = each(false, true)
  tab = copy_thin_court()
  if is_by_finger { tab.resize(390, 800) }
  four = listed_walls(tab)
  for (plan, from, to, wall) in [
    ("East–north", (450, 200), (400, -100), "east 400 to 450, north −100 to 200, ana −100 to 100"),
    ("East–north", (420, 100), (390, 300), "east 370 to 420, north 100 to 400, ana −100 to 100"),
    ("Ana–north", (150, 250), (350, 230), "east 370 to 420, north 100 to 400, ana −100 to 300"),
    ("Ana–north", (100, 50), (100, -250), "east 370 to 420, north −200 to 400, ana −100 to 300"),
    ("East–ana", (395, 200), (-405, 100), "east −430 to −380, north −200 to 400, ana −200 to 200"),
  ] {
    tab.click(plan)
    drag_on_plan(tab, from, to, is_by_finger: is_by_finger)
    expect listed_walls(tab) == four + ["5: {wall}"]
  }

  expect tab.value("East from") == "-430"
  drag_on_plan(tab, (-405, 100), (0, -680), is_by_finger: is_by_finger)
  expect listed_walls(tab) == four
  tab.click("Undo")
  expect listed_walls(tab).size == 5
}

test "a drag that breaks a rule is refused with the reason, and a tap only chooses a wall" {
  set_time_limit(120s)
  tab = copy_thin_court()
  four = listed_walls(tab)
  drag_on_plan(tab, (285, 100), (295, 110))
  expect tab.value("Wall") == "3" and tab.count(css(".plan .handle")) == 4
  for (from, to, reason) in [
    ((285, 100), (50, 100), "nearer than 80 cm"),
    ((285, 100), (550, 100), "between −500 and 500"),
    ((350, 0), (200, 0), "less than its to"),
  ] {
    drag_on_plan(tab, from, to)
    expect last_notice(tab).contains(reason) and listed_walls(tab) == four
  }
}

test "a press picks the smaller of two walls, and the pencil draws over both" {
  set_time_limit(120s)
  tab = copy_thin_court()
  type_wall(tab, [-300, 300, -300, 300, 130, 160])
  drag_on_plan(tab, (100, 285), (100, 285))
  expect tab.value("Wall") == "1"
  drag_on_plan(tab, (150, 150), (150, 150))
  expect tab.value("Wall") == "4"
  tab.click("Draw a wall")
  drag_on_plan(tab, (100, 200), (200, 200))
  expect listed_walls(tab).last() == "6: east 100 to 200, north 200 to 210, ana −100 to 100"
}

test "a drag changes nothing if it's interrupted, or if another tab changes the walls meanwhile" {
  set_time_limit(120s)
  (tab, other) = (copy_thin_court(), copy_thin_court())
  tab.finger_down(css(".plan"), 285.0, 0.0)
  tab.finger_move(css(".plan"), 405.0, 0.0)
  expect tab.has_text(css(".readout"), "east 390 to 420")
  if each(false, true) {
    tab.cancel_touch()
  } else {
    other.type("Wall", "3")
    other.click("Remove wall")
    wait(100ms)
    tab.finger_up()
  }

  expect listed_walls(tab) == listed_walls(other)
  expect not listed_walls(tab).any(wall => wall.contains("to 4"))
}

test "the arrow keys choose a plan without walking her" {
  tab = copy_thin_court()
  tab.focus("East–north")
  hold(tab, "right", 300ms)
  expect tab.name_of(css(".plan")) == "Ana–north plan" and position(tab) == on_doorstep
}

fn is_within(inner: BoundingBox, outer: BoundingBox) -> Bool {
  outer.x <= inner.x
    and inner.x + inner.width <= outer.x + outer.width
    and outer.y <= inner.y
    and inner.y + inner.height <= outer.y + outer.height
}

// It's in the window and the workshop, and not under the workshop's heading.
fn is_in_view(tab: BrowserTab, target: Str) -> Bool {
  box = tab.bounding_box(target)
  is_within(box, tab.bounding_box(css(".workshop")))
    and is_within(box, tab.bounding_box(css(".park")))
    and not box.overlaps(tab.bounding_box(css(".workshop header")))
}

// A touch screen makes the buttons taller.
fn start_building(width: Int, is_by_finger: Bool) -> BrowserTab {
  tab = enter_in_window(width, 800, is_by_finger)
  tab.click("Build a courtyard")
  tab
}

test "the workshop opens with the whole plan in view, and a wall can be dragged to the bin" {
  set_time_limit(180s)
  (width, is_by_finger) = (each(390, 1280), each(false, true))
  tab = start_building(width, is_by_finger)
  expect is_in_view(tab, css(".plan"))
  if width == 390 { expect is_in_view(tab, "Start from The Thin Court") }
  expect not tab.bounding_box(css(".copies")).overlaps(tab.bounding_box(css(".bar")))
  tab.click("Start from The Cup")
  tab.click("Done")
  tab.click("Edit")
  for target in [css(".plan"), css(".bin"), "Seal it"] { expect is_in_view(tab, target) }

  (before, five) = (tab.bounding_box(css(".plan")), listed_walls(tab))
  drag_on_plan(tab, (285, 100), (0, -680), is_by_finger: is_by_finger)
  expect listed_walls(tab).size == 4 and not listed_walls(tab).has(five[3])
  expect tab.bounding_box(css(".plan")) == before
}

test "the plan is in view during an attempt and once it's sealed, even with the storage full" {
  set_time_limit(180s)
  tab = start_building(each(390, 1280), true)
  tab.set_storage_full(true)
  tab.click("Start from The Thin Court")
  tab.click("Seal it")
  tab.click("Edit")
  expect tab.is_visible("Give up") and is_in_view(tab, css(".plan"))
  tab.click("Done")
  go_round(tab)
  tab.click("Edit")
  expect tab.is_visible("Copy link") and is_in_view(tab, css(".plan"))
}

// The workshop is open on a sealed copy of The Thin Court.
fn edit_on_phone() -> BrowserTab {
  tab = start_building(390, true)
  tab.click("Start from The Thin Court")
  seal(tab)
  tab.click("Edit")
  tab
}

// The place is in centimeters to the right and up.
fn touch(tab: BrowserTab, finger: Int, at: (Int, Int)) {
  tab.finger_down(css(".plan"), F64(at.0), F64(-at.1), finger: finger)
}

// Moves a finger to this many pixels right of and below the place.
fn slip(tab: BrowserTab, finger: Int, at: (Int, Int), right: F64, down: F64 = 0.0) {
  scale = 1200.0 / tab.bounding_box(css(".plan")).width
  tab.finger_move(
    css(".plan"),
    F64(at.0) + right * scale,
    F64(-at.1) + down * scale,
    finger: finger,
  )
}

test "a pinch, or a touch on a wall while a finger rests on the bin, leaves it sealed" {
  set_time_limit(120s)
  tab = edit_on_phone()
  four = listed_walls(tab)
  touch(tab, 1, (-100, 180))
  touch(tab, 2, (100, 180))
  slip(tab, 1, (-100, 180), -20.0)
  slip(tab, 2, (100, 180), 20.0)
  for finger in 1..=2 { tab.finger_up(finger: finger) }
  expect listed_walls(tab) == four

  touch(tab, 1, (0, -680))
  touch(tab, 2, (0, -285))
  slip(tab, 1, (0, -680), 1.0)
  for finger in 1..=2 { tab.finger_up(finger: finger) }
  expect listed_walls(tab) == four and four.size == 4 and tab.is_visible("Copy link")
}

test "a tap that slips 5 pixels only chooses a wall, which a drag then moves" {
  set_time_limit(120s)
  tab = edit_on_phone()
  touch(tab, 1, (285, 100))
  slip(tab, 1, (285, 100), 5.0)
  tab.finger_up()
  expect tab.value("Wall") == "3" and tab.is_visible("Copy link")
  drag_on_plan(tab, (285, 100), (385, 100), is_by_finger: true)
  expect listed_walls(tab)[3].starts_with("4: east 370 to 400,") and is_draft(tab)
}

// It's on a wall, a handle of the east wall, the bin or open ground, or else anywhere on the plot.
fn any_place(edit dice: random.Rng) -> (Int, Int) {
  anywhere = (dice.below(1000) - 500, dice.below(1000) - 500)
  [(285, 100), (0, -285), (350, 0), (0, -680), (-100, 180), anywhere][dice.below(6)]
}

test "however several fingers come, move and go, no wall changes until all have lifted" {
  set_time_limit(300s)
  var dice = random.new(1)
  tab = edit_on_phone()
  four = listed_walls(tab)
  for _ in 0..25 {
    tab.type("Wall", "3")
    touch(tab, 1, any_place(edit dice))
    if dice.below(2) == 0 { slip(tab, 1, any_place(edit dice), 0.0) }
    touch(tab, 2, any_place(edit dice))
    var down: List<Int> = [1, 2]
    while not down.is_empty() {
      (finger, place) = (1 + dice.below(3), any_place(edit dice))
      if down.has(finger) {
        // It may end far above the plan.
        slip(tab, finger, place, 0.0, down: [0.0, 0.0, -300.0][dice.below(3)])
        if dice.below(4) == 0 { continue }
        tab.finger_up(finger: finger)
        down.retain(other => other != finger)
      } else if dice.below(3) == 0 {
        touch(tab, finger, place)
        down.push(finger)
      }

      expect tab.count(css(".plan .preview")) == 0
    }

    expect listed_walls(tab) == four and tab.is_visible("Copy link")
  }

  // Nor is a finger still counted once its touch has been interrupted.
  for finger in 1..=2 { touch(tab, finger, (finger * 100, 0)) }
  tab.cancel_touch()
  drag_on_plan(tab, (285, 100), (385, 100), is_by_finger: true)
  expect listed_walls(tab)[3].starts_with("4: east 370 to 400,")
}

test "a finger that stays within 10 pixels changes no wall, on a plan of any size" {
  set_time_limit(180s)
  var dice = random.new(2)
  tab = edit_on_phone()
  four = listed_walls(tab)
  for (width, height) in [(360, 570), (390, 800), (1280, 1000)] {
    tab.resize(width, height)
    for _ in 0..12 {
      tab.type("Wall", "3")
      if dice.below(4) == 0 { tab.click("Draw a wall") }
      place = any_place(edit dice)
      touch(tab, 1, place)
      for _ in 0..2 {
        (way, far) = (dice.float() * tau, [10.0, dice.float() * 10.0][dice.below(2)])
        slip(tab, 1, place, far * way.cos(), down: far * way.sin())
      }

      tab.finger_up()
      expect listed_walls(tab) == four and tab.is_visible("Copy link")
    }
  }
}

// A pixel is about 4.3 cm here.
test "a finger that once passes 10 pixels drags, and a mouse needs only 20 cm" {
  set_time_limit(120s)
  tab = copy_thin_court()
  tab.resize(390, 800)
  for (slips, wall) in [
    ([(11.0, 0.0)].list(), "east 320 to 350, north −270 to 270"),
    ([(8.0, 8.0)].list(), "east 300 to 330, north −300 to 240"),
    ([(30.0, 0.0), (5.0, 0.0)].list(), "east 290 to 320, north −270 to 270"),
  ] {
    touch(tab, 1, (285, 100))
    for (right, down) in slips { slip(tab, 1, (285, 100), right, down: down) }
    tab.finger_up()
    expect listed_walls(tab)[3].contains(wall)
    tab.click("Undo")
  }

  drag_on_plan(tab, (285, 100), (307, 100))
  expect listed_walls(tab)[3].contains("east 290 to 320")
}

test "a mouse that passes over the plan doesn't drag what a finger is touching" {
  set_time_limit(120s)
  tab = copy_thin_court()
  four = listed_walls(tab)
  touch(tab, 1, (285, 100))
  tab.point_at(css(".plan"), 0.0, 680.0)
  tab.finger_up()
  expect listed_walls(tab) == four
}
