import test_tabs { BrowserTab, becomes_true, css }
import ../helpers { enter_park, open_page }
import ../park/park

with test_tabs

// This is a laptop's window at 250% zoom.
test "every plaque that doesn't fit can be read to its end with the keyboard" {
  set_time_limit(180s)
  tab = enter_park()
  tab.resize(512, 260)
  var cut_off = 0
  for shown in park.exhibits {
    tab.reload()
    open_page(tab, shown.name)
    tab.click("Go there")
    if not is_cut_off(tab) { continue }
    cut_off += 1
    for _ in 0..20 {
      if not tab.is_focused(css(".plaque")) { tab.press("shift+tab") }
    }

    tab.press("end")
    expect becomes_true(2s, () => not is_cut_off(tab))
  }

  expect cut_off > 0
}

fn is_cut_off(tab: BrowserTab) -> Bool {
  (words, plaque) = (tab.bounding_box(css(".plaque p")), tab.bounding_box(css(".plaque")))
  words.y + words.height > plaque.y + plaque.height
}
