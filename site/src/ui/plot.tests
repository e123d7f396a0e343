import test_tabs { css, wait }
import ../helpers {
  copy_thin_court, enter_plot, hex_at, hold, last_notice, listed_walls, on_doorstep, position,
  quarter_turn, rename, samples, start_again, type_wall,
}

with test_tabs

const wall_at_her_feet = [-100, 100, -450, -400, -100, 100]

test "a wall that's built where she stands in another tab sends her to the doorstep, and shows" {
  set_time_limit(120s)
  first = copy_thin_court()
  second = enter_plot()
  before = hex_at(first, 680.0, 535.0)
  hold(first, "up", 300ms)
  expect position(first) == "0.0 m east, 45.2 m north, 0.0 m ana"
  type_wall(second, wall_at_her_feet)
  wait(200ms)
  expect position(first) == on_doorstep and listed_walls(first).size == 5
  expect samples(first) == samples(second) and hex_at(first, 680.0, 535.0) != before
  expect first.is_disabled("Undo")

  second.click("Undo")
  wait(200ms)
  expect hex_at(first, 680.0, 535.0) == before
}

test "two tabs that take turns to build keep each other's walls" {
  set_time_limit(120s)
  (first, second) = (copy_thin_court(), enter_plot())
  for number, tab in [first, second, first, second] {
    type_wall(tab, [400, 410 + number * 10, 0, 10, 0, 10])
    wait(100ms)
  }

  expect listed_walls(first).size == 8 and listed_walls(first) == listed_walls(second)
}

test "a tab that slept through an edit takes it in before she can walk or edit" {
  set_time_limit(120s)
  (tab, other) = (copy_thin_court(), copy_thin_court(browser: "copy"))
  type_wall(other, wall_at_her_feet)
  tab.store(:local, "courtyard", other.stored(:local, "courtyard"), is_heard: false)
  if each(false, true) {
    hold(tab, "up", 1s)
    expect position(tab) == "0.0 m east, 44.7 m north, 0.0 m ana"
  } else {
    tab.click("Undo")
    expect last_notice(tab).contains("Another tab has changed your courtyard")
  }

  expect listed_walls(tab) == listed_walls(other)
}

test "with the storage full she's told, and her courtyard is saved once there's room" {
  set_time_limit(120s)
  tab = copy_thin_court()
  tab.set_storage_full(true)
  type_wall(tab, wall_at_her_feet)
  expect tab.has_text(css(".workshop"), "storage is full") and listed_walls(tab).size == 5
  expect last_notice(tab).contains("no room to save your courtyard")
  tab.set_storage_full(false)
  match each(0..3) {
    0 => quarter_turn(tab)
    1 => rename(tab, "Mine")
    else => start_again(tab)
  }

  tab.click("Build a courtyard")
  expect not tab.has_text(css(".workshop"), "storage is full")
  tab.reload()
  tab.click("Build a courtyard")
  expect listed_walls(tab).size == 5
}
