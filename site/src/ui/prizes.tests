import test_tabs { css, wait }
import ../helpers {
  enter_park, go_beside, hex_at, hold, position, quarter_turn, score, shows_prize,
}

with test_tabs

test "she can't take a prize through its wall, but can by going around, and it stays taken" {
  set_time_limit(120s)
  tab = enter_park()
  expect shows_prize(tab)
  hold(tab, "up", 2s)
  expect score(tab) == ["0 of 5 prizes"]

  go_beside(tab, ana: 200, north: 320)
  expect score(tab) == ["0 of 5 prizes"]
  hold(tab, "left", 500ms)
  expect score(tab) == ["1 of 5 prizes"]
  expect tab.count(css(".toast"), showing: "You took the prize from The Thin Court.") == 1

  tab.reload()
  wait(300ms)
  expect score(tab) == ["1 of 5 prizes"] and not shows_prize(tab)
  tab.click("On to The Cup")
  expect tab.texts(css(".plaque h2")) == ["The Cup"]
  expect position(tab) == "11.0 m west, 11.0 m north, 0.0 m ana"
}

test "a prize that's taken in another tab counts once, and an unknown name doesn't count" {
  tab = enter_park()
  tab.store(:local, "prizes", `{"courts":["The Nest","The Nest","The Moon"]}`)
  wait(100ms)
  expect score(tab) == ["1 of 5 prizes"]
  tab.click("Go to The Nest (prize taken)")
  expect tab.is_visible("On to The Thin Court")
}

test "four quarter turns restore the picture even if they sweep a prize past her elbow" {
  set_time_limit(120s)
  tab = enter_park()
  go_beside(tab, ana: 200, north: 480)
  for (turn, way) in [("r", "right"), ("t", "left"), ("r", "left")] {
    tab.press(turn)
    wait(1500ms)
    hold(tab, way, 400ms)
  }

  expect position(tab) == "0.0 m east, 4.8 m north, 0.4 m ana"
  before = hex_at(tab, 652.0, 535.0)
  for _ in 0..4 { quarter_turn(tab) }
  expect score(tab) == ["0 of 5 prizes"] and hex_at(tab, 652.0, 535.0) == before
  hold(tab, "up", 100ms)
  expect score(tab) == ["1 of 5 prizes"]
}
