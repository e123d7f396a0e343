import test_tabs { BrowserTab, becomes_true, css, wait }
import ../helpers {
  enter_park, go_beside, hex_at, hold, position, quarter_turn, saved_book, score, shows_prize,
  start_again, take_first_prize,
}

with test_tabs

test "she can't take a prize through its wall, but can by going around, and it stays taken" {
  set_time_limit(120s)
  tab = enter_park()
  expect shows_prize(tab)
  hold(tab, "up", 2s)
  expect score(tab) == ["0 of 5 prizes"]

  go_beside(tab, ana: 200, north: 320)
  expect score(tab) == ["0 of 5 prizes"]
  hold(tab, "left", 500ms)
  expect score(tab) == ["1 of 5 prizes"]
  expect tab.count(css(".toast"), showing: "You took the prize from The Thin Court.") == 1

  tab.reload()
  wait(300ms)
  expect score(tab) == ["1 of 5 prizes"] and not shows_prize(tab)
  tab.click("On to The Cup")
  expect tab.texts(css(".plaque h2")) == ["The Cup"]
  expect position(tab) == "11.0 m west, 11.0 m north, 0.0 m ana"
}

test "a prize that's taken in another tab counts once, and an unknown name doesn't count" {
  tab = enter_park()
  tab.store(:local, "prizes", `{"courts":["The Nest","The Nest","The Moon"]}`)
  wait(100ms)
  expect score(tab) == ["1 of 5 prizes"]
  tab.click("Go to The Nest (prize taken)")
  expect tab.is_visible("On to The Thin Court")
}

test "four quarter turns restore the picture even if they sweep a prize past her elbow" {
  set_time_limit(120s)
  tab = enter_park()
  go_beside(tab, ana: 200, north: 480)
  for (turn, way) in [("r", "right"), ("t", "left"), ("r", "left")] {
    tab.press(turn)
    wait(1500ms)
    hold(tab, way, 400ms)
  }

  expect position(tab) == "0.0 m east, 4.8 m north, 0.4 m ana"
  before = hex_at(tab, 652.0, 535.0)
  for _ in 0..4 { quarter_turn(tab) }
  expect score(tab) == ["0 of 5 prizes"] and hex_at(tab, 652.0, 535.0) == before
  hold(tab, "up", 100ms)
  expect score(tab) == ["1 of 5 prizes"]
}

test "a prize that there was no room for is saved with the next sketch, unless it's put back" {
  set_time_limit(180s)
  is_put_back = each(false, true)
  tab = enter_park()
  tab.set_storage_full(true)
  take_first_prize(tab)
  expect score(tab) == ["1 of 5 prizes"]
  tab.set_storage_full(false)
  if is_put_back { start_again(enter_park()) } else { tab.click("On to The Cup") }
  quarter_turn(tab)
  tab.reload()
  expect score(tab) == [if is_put_back { "0 of 5 prizes" } else { "1 of 5 prizes" }]
}

// These are what a new tab would find.
fn saved_prizes(tab: BrowserTab) -> List<Text> {
  json.decode<Taken>(tab.stored(:local, "prizes") else "\{}").courts.sorted()
}

fn saved_pages(tab: BrowserTab) -> List<Text> {
  saved_book(tab).sketches.map(sketch => sketch.exhibit)
}

type Save = own_sketch | own_prize | other_sketch | other_prize | unheard_prize

test "whatever is saved next, by any tab, all that had been waiting for room is saved too" {
  set_time_limit(240s)
  next = Save.all[each(0..5)]
  (tab, other) = (enter_park(), enter_park())
  tab.store(:local, "prizes", `{"courts":["The Slant"]}`)
  tab.set_storage_full(true)
  take_first_prize(tab)
  tab.click("Go to The Cup")
  wait(200ms)
  tab.set_storage_full(false)
  expect saved_prizes(tab) == ["The Slant"] and not saved_pages(tab).has("The Cup")

  var won: List<Text> = ["The Slant", "The Thin Court"]
  match next {
    :own_sketch => tab.click("Go to The Nest")
    :other_sketch => other.click("Go to The Nest")
    :own_prize => {
      tab.click("Show me the way")
      wait(17s)
      won.push("The Cup")
    }
    :other_prize | :unheard_prize => {
      text = `{"courts":["The Slant","The Nest"]}`
      tab.store(:local, "prizes", text, is_heard: next == :other_prize)
      if next == :unheard_prize { tab.click("Go to The Nest") }
      won.push("The Nest")
    }
  }

  expect becomes_true(1s, () => saved_prizes(tab) == won.sorted())

  // Her own sketches go in with her next, and cost the other tab none of its own.
  tab.click("Go to The Keyhole")
  wait(200ms)
  pages = saved_pages(tab)
  expect pages.has("The Cup") and pages.has("The Keyhole")
  expect pages.has("The Nest") == (next is not :own_prize | :other_prize)
}
