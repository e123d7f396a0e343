// What the browser keeps: across reloads, between tabs, and when its storage is full or damaged.
import json
import test_tabs { BrowserTab, becomes_true, css, wait }
import ../helpers {
  captions, copy_thin_court, enter_park, enter_plot, forge_sketch, hold, is_draft, last_notice,
  listed_walls, open_page, position, quarter_turn, rename, saved_book, score, seal, shows_prize,
  start_again, take_first_prize, type_wall, wall_by_doorstep,
}

with test_tabs

test "a prize that there was no room for is saved with the next sketch, unless it's put back" {
  set_time_limit(180s)
  is_put_back = each(false, true)
  tab = enter_park()
  tab.set_storage_full(true)
  take_first_prize(tab)
  expect score(tab) == ["1 of 5 prizes"]
  tab.set_storage_full(false)
  if is_put_back { start_again(enter_park()) } else { tab.click("On to The Cup") }
  quarter_turn(tab)
  tab.reload()
  expect score(tab) == [if is_put_back { "0 of 5 prizes" } else { "1 of 5 prizes" }]
}

// These are what a new tab would find.
fn saved_prizes(tab: BrowserTab) -> List<Text> {
  text = tab.stored(:local, "prizes") else return []
  json.parse(text).at("courts").decode<List<Text>>().sorted()
}

fn saved_pages(tab: BrowserTab) -> List<Text> {
  saved_book(tab).sketches.map(sketch => sketch.exhibit)
}

type Save = own_sketch | own_prize | other_sketch | other_prize | unheard_prize

test "whatever is saved next, by any tab, all that had been waiting for room is saved too" {
  set_time_limit(240s)
  next = Save.all[each(0..5)]
  (tab, other) = (enter_park(), enter_park())
  tab.store(:local, "prizes", `{"courts":["The Slant"]}`)
  tab.set_storage_full(true)
  take_first_prize(tab)
  tab.click("Go to The Cup")
  wait(200ms)
  tab.set_storage_full(false)
  expect saved_prizes(tab) == ["The Slant"] and not saved_pages(tab).has("The Cup")

  var won: List<Text> = ["The Slant", "The Thin Court"]
  match next {
    :own_sketch => tab.click("Go to The Nest")
    :other_sketch => other.click("Go to The Nest")
    :own_prize => {
      tab.click("Show me the way")
      wait(17s)
      won.push("The Cup")
    }
    :other_prize | :unheard_prize => {
      text = `{"courts":["The Slant","The Nest"]}`
      tab.store(:local, "prizes", text, is_heard: next == :other_prize)
      if next == :unheard_prize { tab.click("Go to The Nest") }
      won.push("The Nest")
    }
  }

  expect becomes_true(1s, () => saved_prizes(tab) == won.sorted())

  // Her own sketches go in with her next, and cost the other tab none of its own.
  tab.click("Go to The Keyhole")
  wait(200ms)
  pages = saved_pages(tab)
  expect pages.has("The Cup") and pages.has("The Keyhole")
  expect pages.has("The Nest") == (next is not :own_prize | :other_prize)
}

test "two tabs that take turns to build keep each other's walls" {
  set_time_limit(120s)
  (first, second) = (copy_thin_court(), enter_plot())
  for number, tab in [first, second, first, second] {
    type_wall(tab, [400, 410 + number * 10, 0, 10, 0, 10])
    wait(100ms)
  }

  expect listed_walls(first).size == 8 and listed_walls(first) == listed_walls(second)
}

test "a tab that slept through an edit takes it in before she can walk or edit" {
  set_time_limit(120s)
  (tab, other) = (copy_thin_court(), copy_thin_court(browser: "copy"))
  type_wall(other, wall_by_doorstep)
  tab.store(:local, "courtyard", other.stored(:local, "courtyard"), is_heard: false)
  if each(false, true) {
    hold(tab, "up", 1s)
    expect position(tab) == "0.0 m east, 44.7 m north, 0.0 m ana"
  } else {
    tab.click("Undo")
    expect last_notice(tab).contains("Another tab has changed your courtyard")
  }

  expect listed_walls(tab) == listed_walls(other)
}

test "with the storage full she's told, and her courtyard is saved once there's room" {
  set_time_limit(120s)
  tab = copy_thin_court()
  tab.set_storage_full(true)
  type_wall(tab, wall_by_doorstep)
  expect tab.has_text(css(".workshop"), "storage is full") and listed_walls(tab).size == 5
  expect last_notice(tab).contains("no room to save your courtyard")
  tab.set_storage_full(false)
  match each(0..3) {
    0 => quarter_turn(tab)
    1 => rename(tab, "Mine")
    else => start_again(tab)
  }

  tab.click("Build a courtyard")
  expect not tab.has_text(css(".workshop"), "storage is full")
  tab.reload()
  tab.click("Build a courtyard")
  expect listed_walls(tab).size == 5
}

test "a stored courtyard whose route fails opens as a draft" {
  set_time_limit(120s)
  tab = copy_thin_court()
  seal(tab)
  text = tab.stored(:local, "courtyard") else panic("it's saved")
  tab.store(:local, "courtyard", text.replace("n560", "n56"), is_heard: false)
  tab.reload()
  tab.click("Build a courtyard")
  wait(200ms)
  expect is_draft(tab) and listed_walls(tab).size == 4 and not shows_prize(tab)
}

test "two tabs that sketch at once both keep their sketches" {
  set_time_limit(120s)
  (first, second) = (enter_park(), enter_park())
  second.click("Go to The Slant")
  first.press("t")
  second.press("t")
  wait(2s)
  for name in ["The Thin Court", "The Slant"] {
    open_page(first, name)
    expect captions(first)[0] == "1 piece, 6.0 m wide" and captions(first).size > 2
    first.click("Close")
  }
}

test "unsaved sketches are saved beside another tab's, even if that one took the last of the room" {
  set_time_limit(120s)
  (first, second) = (enter_park(), enter_park())
  for (tab, court, is_full) in [
    (first, "The Cup", true),
    (second, "The Nest", false),
    (first, "The Keyhole", true),
    (first, "The Slant", false),
  ] {
    tab.set_storage_full(is_full)
    tab.click("Go to {court}")
    wait(200ms)
  }

  first.reload()
  for name in ["The Cup", "The Nest", "The Keyhole", "The Slant"] {
    open_page(first, name)
    expect not captions(first).is_empty()
    first.click("Close")
  }
}

test "a damaged sketchbook is replaced, and one that can't be saved says so" {
  tab = enter_park()
  tab.store(:local, "sketchbook", `{"sketches":[{"exhibit":7}]}`)
  tab.reload()
  wait(300ms)
  tab.set_storage_full(true)
  quarter_turn(tab)
  tab.press("b")
  expect captions(tab)[0] == "1 piece, 6.0 m wide" and captions(tab).size > 1
  expect tab.is_visible("This browser couldn't save your latest sketches.")
}

test "one damaged sketch doesn't cost her the others" {
  tab = enter_park()
  quarter_turn(tab)
  tab.press("b")
  before = captions(tab)
  text = tab.stored(:local, "sketchbook") else panic("she has sketched")
  damaged = text.replace(`"sketches":[`, `"sketches":[{"exhibit":7},`)
  tab.store(:local, "sketchbook", damaged)
  tab.reload()
  tab.press("b")
  expect before.size > 2 and captions(tab) == before
}

test "a stored sketchbook that has two sketches alike keeps one of them" {
  tab = enter_park()
  forge_sketch(tab, "The Pearl", 0, copies: each(1, 2))
  tab.reload()
  open_page(tab, "The Pearl")
  expect captions(tab).size == 1
}
