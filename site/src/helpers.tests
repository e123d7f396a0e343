import test_tabs { BrowserTab, TestColor, css, open_tab, wait }

pub fn canvas() -> Text { css("#park") }

pub fn enter_park() -> BrowserTab {
  tab = open_tab("/")
  tab.set_frame_rate(10)
  wait(200ms)
  tab
}

pub fn hold(tab: BrowserTab, key: Str, time: Duration) {
  tab.key_down(key)
  wait(time)
  tab.key_up(key)
  wait(500ms)
}

pub fn quarter_turn(tab: BrowserTab) {
  tab.click("Quarter turn toward ana")
  wait(1500ms)
}

pub fn start_again(tab: BrowserTab) {
  tab.press("?")
  tab.click("Start over…")
  tab.click("Start over")
  wait(300ms)
}

// She ends inside the courtyard, at 0°.
pub fn take_first_prize(tab: BrowserTab) {
  tab.click("Show me the way")
  wait(17s)
}

// She's on the new doorstep, with the workshop open on a copy of The Thin Court.
pub fn copy_thin_court(browser: Str = "tab") -> BrowserTab {
  tab = open_tab("/", browser: browser)
  tab.set_frame_rate(10)
  tab.click("Build a courtyard")
  tab.click("Start from The Thin Court")
  wait(200ms)
  tab
}

// These are the from and the to in east, north and ana.
pub fn type_wall(tab: BrowserTab, ends: [Int], button: Str = "Add wall") {
  for index, end in ends {
    tab.type("{["East", "North", "Ana"][index / 2]} {["from", "to"][index % 2]}", "{end}")
  }

  tab.click(button)
}

// With "left" it goes by kata instead.
pub fn go_round(tab: BrowserTab, out: Str = "right") {
  quarter_turn(tab)
  hold(tab, out, 600ms)
  hold(tab, "up", 1400ms)
  hold(tab, if out == "right" { "left" } else { "right" }, 600ms)
}

pub fn seal(tab: BrowserTab) {
  tab.click("Seal it")
  go_round(tab)
}

// From the doorstep at 0°, this is the middle of the plot, over the front wall.
pub fn shows_built_prize(tab: BrowserTab) -> Bool {
  color = tab.color_at(canvas(), 640.0, 404.0)
  color.r > 240 and color.b < 100
}

pub fn is_draft(tab: BrowserTab) -> Bool {
  tab.has_text(css(".plaque, .workshop"), "This is a draft") and not tab.is_visible("Copy link")
}

pub fn rename(tab: BrowserTab, name: Str) {
  tab.type("Name", name)
  tab.press("enter")
}

pub fn listed_walls(tab: BrowserTab) -> List<Text> {
  tab.texts(css(".workshop option:not(:first-child)"))
}

pub fn last_notice(tab: BrowserTab) -> Text { tab.texts(css(".toast")).first() else "" }

pub const on_doorstep = "0.0 m east, 44.0 m north, 0.0 m ana"

pub fn position(tab: BrowserTab) -> Text { tab.texts(css(".position li")).join(", ") }
pub fn angle(tab: BrowserTab) -> Text { tab.texts(css(".angle")).join("") }

pub fn hex_at(tab: BrowserTab, x: F64, y: F64) -> Int {
  color = tab.color_at(canvas(), x, y)
  color.r * 0x10000 + color.g * 0x100 + color.b
}

// The canvas's colors at a grid of points.
pub fn samples(tab: BrowserTab) -> List<TestColor> {
  var colors = List<TestColor>()
  for cell in 0..80 {
    colors.push(tab.color_at(canvas(), F64(cell % 10 * 125 + 60), F64(cell / 10 * 80 + 40)))
  }

  colors
}
