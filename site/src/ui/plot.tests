import test_tabs { css, wait }
import ../helpers {
  angle, at_the_gate, copy_thin_court, enter_plot, go_round, hex_at, hold, is_freshly_sealed,
  last_notice, listed_walls, on_doorstep, position, samples, seal, shows_prize, start_again,
  type_wall, wall_by_doorstep,
}

with test_tabs

test "a wall that's built where she stands in another tab sends her to the doorstep, and shows" {
  set_time_limit(120s)
  first = copy_thin_court()
  second = enter_plot()
  before = hex_at(first, 680.0, 535.0)
  hold(first, "up", 300ms)
  expect position(first) == "0.0 m east, 45.2 m north, 0.0 m ana"
  type_wall(second, wall_by_doorstep)
  wait(200ms)
  expect position(first) == on_doorstep and listed_walls(first).size == 5
  expect samples(first) == samples(second) and hex_at(first, 680.0, 535.0) != before
  expect first.is_disabled("Undo")

  second.click("Undo")
  wait(200ms)
  expect hex_at(first, 680.0, 535.0) == before
}

test "its prize stays taken and isn't one of the five, until it's sealed afresh or she starts over" {
  set_time_limit(180s)
  tab = copy_thin_court()
  seal(tab)
  go_round(tab)
  expect last_notice(tab).starts_with("You took the prize from My courtyard.")
  tab.reload()
  tab.click("Build a courtyard")
  wait(200ms)
  expect tab.has_text(css(".plaque"), "The prize is yours") and not shows_prize(tab)
  expect tab.is_visible("0 of 5 prizes")

  if each(false, true) {
    start_again(tab)
    expect position(tab) == at_the_gate
    tab.click("Build a courtyard")
    wait(200ms)
  } else {
    tab.click("Edit")
    tab.click("Start from The Cup")
    tab.click("Undo")
    seal(tab)
  }

  expect is_freshly_sealed(tab)
}

test "a prize that another tab seals in while she's inside sends her to the doorstep" {
  set_time_limit(180s)
  (first, second) = (copy_thin_court(), copy_thin_court())
  go_round(first, north: 400)
  first.press("r")
  wait(2s)
  expect position(first) == "0.0 m east, 48.0 m north, 0.0 m ana" and angle(first) == "0°"
  seal(second)
  expect is_freshly_sealed(first)
  hold(first, "up", 2s)
  expect position(first) == "0.0 m east, 46.2 m north, 0.0 m ana"
  expect first.has_text(css(".workshop"), "It's sealed")
}

test "a prize that's put back behind her sends her to the doorstep too" {
  set_time_limit(120s)
  tab = copy_thin_court()
  seal(tab)
  go_round(tab)
  tab.store(:local, "prizes", none)
  wait(200ms)
  expect is_freshly_sealed(tab)
}
