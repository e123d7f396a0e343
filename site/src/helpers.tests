// What the page tests share: ways to open a tab, to act as a visitor does, and to read the page.
import json
import test_tabs { BrowserTab, TestColor, css, open_blank_tab, open_tab, wait }
import ./rules/form { Form }
import ./rules/sketchbook { Sketchbook }

pub const at_the_gate = "0.0 m east, 0.0 m north, 0.0 m ana"
pub const on_doorstep = "0.0 m east, 44.0 m north, 0.0 m ana"

pub fn canvas() -> Text { css("#park") }

// Opening a tab

// It has ten frames a second, so she walks 40 cm in each.
fn settled(tab: BrowserTab) -> BrowserTab {
  tab.set_frame_rate(10)
  wait(200ms)
  tab
}

pub fn enter_park(browser: Str = "tab") -> BrowserTab { settled(open_tab("/", browser: browser)) }

pub fn enter_in_window(width: Int, height: Int, has_touch: Bool) -> BrowserTab {
  tab = open_blank_tab()
  if has_touch { tab.add_touch_screen() }
  tab.resize(width, height)
  tab.visit("/")
  settled(tab)
}

pub fn open_link(fragment: Str, browser: Str = "tab") -> BrowserTab {
  settled(open_tab("/#{fragment}", browser: browser))
}

// She's on the plot's doorstep, with the workshop open unless her courtyard is sealed.
pub fn enter_plot(browser: Str = "tab") -> BrowserTab {
  tab = open_tab("/", browser: browser)
  tab.click("Build a courtyard")
  settled(tab)
}

pub fn copy_thin_court(browser: Str = "tab") -> BrowserTab {
  tab = enter_plot(browser: browser)
  tab.click("Start from The Thin Court")
  wait(200ms)
  tab
}

// Moving

pub fn hold(tab: BrowserTab, key: Str, time: Duration) {
  tab.key_down(key)
  wait(time)
  tab.key_up(key)
  wait(500ms)
}

// The distance is a multiple of 10 cm, and any last part of it is walked in shorter frames.
pub fn walk(tab: BrowserTab, key: Str, centimeters: Int) {
  hold(tab, key, 100ms * (centimeters / 40))
  if centimeters % 40 == 0 { return }
  tab.set_frame_rate(40)
  hold(tab, key, 25ms * (centimeters % 40 / 10))
  tab.set_frame_rate(10)
}

pub fn click_ground(tab: BrowserTab, x: F64, y: F64) {
  tab.point_at(canvas(), x, y)
  tab.pointer_down()
  tab.pointer_up()
}

pub fn quarter_turn(tab: BrowserTab) {
  tab.click("Quarter turn toward ana")
  wait(1500ms)
}

// She makes a quarter turn, and walks this many centimeters ana and then north. From a doorstep,
// the usual ones leave her beside the middle of its plot.
pub fn go_beside(tab: BrowserTab, ana: Int = 240, north: Int = 560) {
  quarter_turn(tab)
  walk(tab, if ana > 0 { "right" } else { "left" }, ana.abs())
  walk(tab, "up", north)
}

// She does that, and walks back to 0 ana. It's the usual route to The Thin Court's prize.
pub fn go_round(tab: BrowserTab, ana: Int = 240, north: Int = 560) {
  go_beside(tab, ana: ana, north: north)
  walk(tab, if ana > 0 { "left" } else { "right" }, ana.abs())
}

// She goes from the gate without a jump.
pub fn walk_to_plot(tab: BrowserTab) {
  for (key, centimeters) in [("right", 560), ("up", 4400), ("left", 560)] {
    walk(tab, key, centimeters)
  }
}

// She ends inside the courtyard, at 0°.
pub fn take_first_prize(tab: BrowserTab) {
  tab.click("Show me the way")
  wait(17s)
}

pub fn start_again(tab: BrowserTab) {
  tab.press("?")
  tab.click("Start over…")
  tab.click("Start over")
  wait(300ms)
}

// Building

// It's 1 to 1.5 meters north of the doorstep.
pub const wall_by_doorstep = [-100, 100, -450, -400, -100, 100]

// These are the from and the to in east, north and ana.
pub fn type_wall(tab: BrowserTab, ends: [Int], button: Str = "Add wall") {
  for index, end in ends {
    tab.type("{["East", "North", "Ana"][index / 2]} {["from", "to"][index % 2]}", "{end}")
  }

  tab.click(button)
}

pub fn rename(tab: BrowserTab, name: Str) {
  tab.type("Name", name)
  tab.press("enter")
}

pub fn seal(tab: BrowserTab) {
  tab.click("Seal it")
  go_round(tab)
}

// Returns the part of the link that follows its "#".
pub fn copy_link(tab: BrowserTab) -> Text {
  tab.click("Copy link")
  (site, fragment) = (tab.copied() else panic("it's copied")).cut('#')
  expect site.starts_with("http") and site.ends_with("/")
  fragment else panic("it has one")
}

// The sketchbook

pub fn open_page(tab: BrowserTab, exhibit: Str) {
  tab.press("b")
  tab.click(css("[role=tab]", showing: exhibit))
}

// The stored book then has only this unturned sketch, as if it were drawn this far north.
pub fn forge_sketch(tab: BrowserTab, exhibit: Str, north: Int, copies: Int = 1) {
  form = Form { parts: [0], pieces: 1, width: 6, height: 2 }
  sketch = json.fill(
    `{"exhibit":?,"form":?,"fine_east":0,"fine_ana":0,"turn":0,"north":?}`,
    exhibit,
    form,
    north,
  )
  tab.store(:local, "sketchbook", `{"sketches":[` + List.filled(copies, sketch).join(",") + `]}`)
}

pub fn choose_forged_sketch(tab: BrowserTab, north: Int) {
  forge_sketch(tab, "The Thin Court", north)
  wait(100ms)
  open_page(tab, "The Thin Court")
  tab.click(css(".studies li:first-child button"))
}

// This is what a new tab would find.
pub fn saved_book(tab: BrowserTab) -> Sketchbook {
  sketchbook.read_saved(tab.stored(:local, "sketchbook") else "") else panic("it's saved")
}

// Reading the page

pub fn position(tab: BrowserTab) -> Text { tab.texts(css(".position li")).join(", ") }
pub fn angle(tab: BrowserTab) -> Text { tab.texts(css(".angle")).join("") }
pub fn last_notice(tab: BrowserTab) -> Text { tab.texts(css(".toast")).first() else "" }
pub fn score(tab: BrowserTab) -> List<Text> { tab.texts(css(".prizes p")) }
pub fn captions(tab: BrowserTab) -> List<Text> { tab.texts(css(".studies span")) }

pub fn is_at(tab: BrowserTab, place: Str, turn: Str = "0°") -> Bool {
  position(tab) == place and angle(tab) == turn
}

// From a doorstep at 0°, this is the middle of its plot, over the front wall.
pub fn shows_prize(tab: BrowserTab) -> Bool {
  color = tab.color_at(canvas(), 640.0, 404.0)
  color.r > 240 and color.b < 100
}

pub fn is_draft(tab: BrowserTab) -> Bool {
  tab.has_text(css(".plaque, .workshop"), "This is a draft") and not tab.is_visible("Copy link")
}

pub fn is_freshly_sealed(tab: BrowserTab) -> Bool {
  is_at(tab, on_doorstep)
    and tab.has_text(css(".plaque, .workshop"), "It's sealed")
    and shows_prize(tab)
}

pub fn listed_walls(tab: BrowserTab) -> List<Text> {
  tab.texts(css(".workshop option:not(:first-child)"))
}

pub fn hex_at(tab: BrowserTab, x: F64, y: F64) -> Int {
  color = tab.color_at(canvas(), x, y)
  color.r * 0x10000 + color.g * 0x100 + color.b
}

// The canvas's colors at a grid of points.
pub fn samples(tab: BrowserTab) -> List<TestColor> {
  var colors = List<TestColor>()
  for cell in 0..80 {
    colors.push(tab.color_at(canvas(), F64(cell % 10 * 125 + 60), F64(cell / 10 * 80 + 40)))
  }

  colors
}
