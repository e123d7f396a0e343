import test_tabs { BrowserTab, css, open_tab, wait }
import ../helpers {
  enter_park, hex_at, hold, position, quarter_turn, start_again, take_first_prize,
}

with test_tabs

fn score(tab: BrowserTab) -> List<Text> { tab.texts(css(".prizes p")) }

fn shows_first_prize(tab: BrowserTab) -> Bool {
  color = tab.color_at(helpers.canvas(), 640.0, 404.0)
  color.r > 240 and color.b < 100
}

test "she can't take a prize through its wall, but can by going around, and it stays taken" {
  set_time_limit(120s)
  tab = enter_park()
  expect shows_first_prize(tab)
  hold(tab, "up", 2s)
  expect score(tab) == ["0 of 5 prizes"]

  quarter_turn(tab)
  hold(tab, "right", 500ms)
  hold(tab, "up", 800ms)
  expect score(tab) == ["0 of 5 prizes"]
  hold(tab, "left", 500ms)
  expect score(tab) == ["1 of 5 prizes"]
  expect tab.count(css(".toast"), showing: "You took the prize from The Thin Court.") == 1

  tab.reload()
  wait(300ms)
  expect score(tab) == ["1 of 5 prizes"] and not shows_first_prize(tab)
  tab.click("On to The Cup")
  expect tab.texts(css(".plaque h2")) == ["The Cup"]
  expect position(tab) == "11.0 m west, 11.0 m north, 0.0 m ana"
}

test "a prize that's taken in another tab counts once, and an unknown name doesn't count" {
  tab = enter_park()
  tab.store(:local, "prizes", `{"courts":["The Nest","The Nest","The Moon"]}`)
  wait(100ms)
  expect score(tab) == ["1 of 5 prizes"]
  tab.click("Go to The Nest (prize taken)")
  expect tab.is_visible("On to The Thin Court")
}

test "four quarter turns restore the picture even if they sweep a prize past her elbow" {
  set_time_limit(120s)
  tab = enter_park()
  quarter_turn(tab)
  hold(tab, "right", 500ms)
  hold(tab, "up", 1200ms)
  for (turn, way) in [("r", "right"), ("t", "left"), ("r", "left")] {
    tab.press(turn)
    wait(1500ms)
    hold(tab, way, 400ms)
  }

  expect position(tab) == "0.0 m east, 4.8 m north, 0.4 m ana"
  before = hex_at(tab, 652.0, 535.0)
  for _ in 0..4 { quarter_turn(tab) }
  expect score(tab) == ["0 of 5 prizes"] and hex_at(tab, 652.0, 535.0) == before
  hold(tab, "up", 100ms)
  expect score(tab) == ["1 of 5 prizes"]
}

test "a prize that there was no room for is saved with the next sketch, unless it's put back" {
  set_time_limit(180s)
  is_put_back = each(false, true)
  tab = enter_park()
  tab.set_storage_full(true)
  take_first_prize(tab)
  expect score(tab) == ["1 of 5 prizes"]
  tab.set_storage_full(false)
  if is_put_back { start_again(enter_park()) } else { tab.click("On to The Cup") }
  quarter_turn(tab)
  tab.reload()
  expect score(tab) == [if is_put_back { "0 of 5 prizes" } else { "1 of 5 prizes" }]
}
