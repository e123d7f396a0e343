// "Back to 0 ana", by its button and its key.
import test_tabs { BrowserTab, becomes_true, css, role, wait }
import ../helpers {
  angle, at_the_gate, canvas, click_ground, copy_link, copy_thin_court, enter_in_window, enter_park,
  enter_plot, go_beside, go_round, hold, is_at, is_draft, last_notice, on_doorstep, open_link,
  position, quarter_turn, samples, shows_prize, type_wall,
}
import ../park/courts
import ../park/courtyard { thin_court }
import ../play/writing { usual_link }

with test_tabs

fn come_back(tab: BrowserTab) {
  tab.press("h")
  wait(10s)
}

test "the button brings her back from 12 meters ana, to the view that she began with" {
  set_time_limit(120s)
  tab = enter_park()
  before = samples(tab)
  quarter_turn(tab)
  hold(tab, "right", 3s)
  tab.click("Turn back to 0°")
  wait(2s)
  expect is_at(tab, "0.0 m east, 0.0 m north, 12.0 m ana") and samples(tab) != before
  tab.click("Back to 0 ana")
  wait(10s)
  expect is_at(tab, at_the_gate) and samples(tab) == before and shows_prize(tab)
  expect tab.texts(css(".plaque h2")) == ["The Thin Court"] and tab.count(css(".toast")) == 0
}

test "H keeps the east that a slanted slice gave her, and pressing it again changes nothing" {
  set_time_limit(120s)
  tab = enter_park()
  tab.type("Angle of the slice", "45")
  tab.focus(canvas())
  wait(2s)
  hold(tab, "right", 1s)
  expect is_at(tab, "2.8 m east, 0.0 m north, 2.8 m ana", turn: "45°")
  come_back(tab)
  expect is_at(tab, "2.8 m east, 0.0 m north, 0.0 m ana")
  before = samples(tab)
  tab.press("h")
  for _ in 0..10 {
    wait(100ms)
    expect is_at(tab, "2.8 m east, 0.0 m north, 0.0 m ana")
  }

  expect samples(tab) == before and tab.count(css(".toast")) == 0
}

test "on a small phone the button shows without scrolling, and she still sees through her eyes" {
  set_time_limit(120s)
  tab = enter_in_window(360, 570, each(false, true))
  quarter_turn(tab)
  hold(tab, "left", 2s)
  tab.press("v")
  expect position(tab) == "0.0 m east, 0.0 m north, 8.0 m kata"
  box = tab.bounding_box("Back to 0 ana")
  expect tab.bounding_box(css(".title")).y == 0.0
  expect box.x + box.width <= 360.0 and box.y + box.height <= 570.0 and box.height >= 24.0
  expect not tab.bounding_boxes(css(".position li, .turns")).any(other => other.overlaps(box))
  tab.tap("Back to 0 ana")
  wait(10s)
  expect is_at(tab, at_the_gate) and tab.attribute("See through her eyes", "aria-pressed") == "true"
}

test "H stops the guide in its first turn" {
  set_time_limit(120s)
  tab = enter_park()
  tab.click("Show me the way")
  wait(500ms)
  expect angle(tab) != "0°" and tab.is_visible("Let me try")
  come_back(tab)
  expect is_at(tab, at_the_gate) and not tab.is_visible("Let me try")
  wait(20s)
  expect is_at(tab, at_the_gate) and tab.is_visible("0 of 5 prizes")
}

test "H ends a turn, a clicked walk or a held key's walk" {
  set_time_limit(120s)
  tab = enter_park()
  quarter_turn(tab)
  hold(tab, "right", 1s)
  match each(0..3) {
    0 => tab.press("t")
    1 => click_ground(tab, 900.0, 500.0)
    else => tab.key_down("up")
  }

  wait(400ms)
  expect not is_at(tab, "0.0 m east, 0.0 m north, 4.0 m ana", turn: "90°")
  north = tab.texts(css(".position li"))[1]
  come_back(tab)
  expect is_at(tab, "0.0 m east, {north}, 0.0 m ana")
}

test "a walk of her own ends the way back" {
  set_time_limit(120s)
  tab = enter_park()
  quarter_turn(tab)
  hold(tab, "right", 3s)
  tab.press("h")
  wait(1s)
  hold(tab, "down", 100ms)
  before = position(tab)
  wait(10s)
  expect is_at(tab, before, turn: "90°")
    and before.contains("south")
    and not before.ends_with("0.0 m ana")
}

test "an attempt goes on after H, and its link opens in another browser" {
  set_time_limit(180s)
  tab = copy_thin_court()
  tab.click("Seal it")
  go_beside(tab, north: 120)
  come_back(tab)
  expect is_at(tab, "0.0 m east, 45.2 m north, 0.0 m ana") and tab.is_visible("Give up")
  go_round(tab, north: 440)
  expect tab.has_text(css(".plaque"), "It's sealed")

  friend = open_link(copy_link(tab), browser: "friend")
  friend.click("Show me the way")
  wait(8s)
  expect friend.has_text(css(".plaque"), "The prize is yours")
}

test "H takes her up to the stand-in without sealing, and her next step seals" {
  set_time_limit(120s)
  tab = copy_thin_court()
  tab.click("Seal it")
  go_beside(tab)
  come_back(tab)
  expect is_at(tab, "0.0 m east, 49.6 m north, 0.0 m ana") and tab.is_visible("Give up")
  expect last_notice(tab).contains("One more step")
  hold(tab, "down", 100ms)
  expect is_at(tab, on_doorstep) and tab.has_text(css(".plaque"), "It's sealed")
}

test "in an attempt a lid stops her, and she's told why" {
  set_time_limit(180s)
  tab = copy_thin_court()
  type_wall(tab, [-300, 300, -300, 300, 130, 160])
  tab.click("Seal it")
  go_beside(tab)
  come_back(tab)
  expect is_at(tab, "0.0 m east, 49.6 m north, 1.9 m ana", turn: "90°")
    and tab.is_visible("Give up")
  expect last_notice(tab).contains("a jump would end your attempt")
}

test "a wall that another tab builds while she's on her way stops her" {
  set_time_limit(180s)
  (tab, other) = (copy_thin_court(), copy_thin_court())
  go_beside(tab, ana: 1200, north: 120)
  tab.press("h")
  wait(1s)
  type_wall(other, [-100, 100, -450, -400, -100, 100])
  wait(9s)
  expect is_at(tab, "0.0 m east, 45.2 m north, 1.3 m ana", turn: "90°")
}

test "H walks her in to a prize by an open side, which takes it" {
  set_time_limit(120s)
  tab = enter_park()
  go_beside(tab)
  come_back(tab)
  expect is_at(tab, "0.0 m east, 5.6 m north, 0.0 m ana") and tab.is_visible("1 of 5 prizes")
}

test "she's told why she's stopped at The Cup's walls, and why she jumps once its prize is taken" {
  set_time_limit(180s)
  (north, is_taken, end, turn, notice) = each(
    (280, false, "13.8 m north, 3.1 m ana", "90°", "Something stands at 0 ana"),
    (560, false, "16.6 m north, 3.1 m ana", "90°", "still has its prize"),
    (560, true, "16.6 m north, 0.0 m ana", "0°", "you jumped"),
  )
  tab = enter_park()
  if is_taken { tab.store(:local, "prizes", `{"courts":["The Cup"]}`) }
  tab.click(css(".prizes button:nth-child(2)"))
  go_beside(tab, ana: 400, north: north)
  come_back(tab)
  expect is_at(tab, "11.0 m west, {end}", turn: turn) and last_notice(tab).contains(notice)
  expect tab.is_visible(if is_taken { "1 of 5 prizes" } else { "0 of 5 prizes" })
}

test "an inner wall doesn't let H jump into a shared Keyhole, until its prize is taken" {
  set_time_limit(240s)
  builder = copy_thin_court()
  builder.click("Start from The Keyhole")
  type_wall(builder, [-270, 270, 100, 130, -100, 100])
  builder.click("Seal it")
  hold(builder, "right", 400ms)
  go_round(builder, ana: 360)
  builder.press("r")
  wait(2s)
  hold(builder, "left", 400ms)

  tab = open_link(copy_link(builder), browser: "friend")
  go_beside(tab, ana: 350, north: 750)
  come_back(tab)
  expect is_at(tab, "0.0 m east, 51.5 m north, 3.1 m ana", turn: "90°")
  expect last_notice(tab).contains("can't jump into a courtyard that still has its prize")

  tab.click("Show me the way")
  wait(8s)
  expect tab.has_text(css(".plaque"), "The prize is yours")

  // The guide starts by taking her to the doorstep.
  tab.click("Show me the way")
  tab.click("Let me try")
  go_beside(tab, ana: 350, north: 750)
  come_back(tab)
  expect is_at(tab, "0.0 m east, 51.5 m north, 0.0 m ana")
}

test "H doesn't jump into a side room of a courtyard that still has its prize" {
  set_time_limit(180s)
  tab = copy_thin_court()
  type_wall(tab, [-100, -70, 300, 470, -130, 130])
  type_wall(tab, [70, 100, 300, 470, -130, 130])
  type_wall(tab, [-100, 100, 470, 500, -130, 130])
  type_wall(tab, [-300, 300, -300, 500, 130, 160])
  tab.click("Seal it")
  go_round(tab, ana: -240)
  go_beside(tab, north: 950)
  come_back(tab)
  expect is_at(tab, "0.0 m east, 53.5 m north, 1.9 m ana", turn: "90°")
  expect last_notice(tab).contains("can't jump into a courtyard that still has its prize")
}

test "H jumps past a draft's lid, to inside its walls" {
  set_time_limit(120s)
  tab = copy_thin_court()
  type_wall(tab, [-300, 300, -300, 300, 130, 160])
  go_beside(tab, north: 400)
  come_back(tab)
  expect is_at(tab, "0.0 m east, 48.0 m north, 0.0 m ana") and is_draft(tab)
  expect last_notice(tab).contains("you jumped")
}

test "H doesn't jump between the two courts of a shared Nest" {
  set_time_limit(120s)
  nest = courts.all[3]
  draft = thin_court(edits: [courtyard.copy_of(nest)])
  tab = open_link(writing.link_to(draft.sealed_by(nest.way_in.map(leg => leg.move))))
  go_beside(tab, ana: -520, north: 240)
  come_back(tab)
  expect is_at(tab, "0.0 m east, 46.4 m north, 4.8 m kata", turn: "90°")
  expect last_notice(tab).contains("can't jump into a courtyard that still has its prize")
}

test "H ends a built courtyard's guide, and leaves the prize" {
  set_time_limit(120s)
  tab = open_link(usual_link())
  tab.click("Show me the way")
  expect becomes_true(2s, () => position(tab) == "0.0 m east, 44.8 m north, 2.4 m ana")
  come_back(tab)
  expect is_at(tab, "0.0 m east, 44.8 m north, 0.0 m ana") and not tab.is_visible("Let me try")
  expect tab.has_text(css(".plaque"), "It's sealed")
}

test "an H in a name doesn't bring her back" {
  set_time_limit(120s)
  tab = enter_plot()
  quarter_turn(tab)
  hold(tab, "right", 600ms)
  tab.type("Name", "")
  for key in ["shift+h", "u", "s", "h", "enter"] { tab.press_in("Name", key) }
  wait(10s)
  expect tab.value("Name") == "Hush"
    and is_at(tab, "0.0 m east, 44.0 m north, 2.4 m ana", turn: "90°")
}

test "the help describes it, and lists its key" {
  tab = enter_park()
  tab.click("How it works")
  expect tab.has_text(role(:dialog), "Back to 0 ana walks you back from ana or kata")
  expect tab.has_text(css(".help .columns"), "Back to 0 ana")
}
