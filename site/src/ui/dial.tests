import test_tabs { BrowserTab, css, wait }
import ../helpers { angle, enter_park, hold, quarter_turn }

with test_tabs

// Where something is drawn, in whole meters east and ana of her.
fn charted(tab: BrowserTab, selector: Str) -> (F64, F64) {
  (chart, box) = (tab.bounding_box(css(".dial")), tab.bounding_box(css(selector)))
  east = box.x + box.width / 2.0 - chart.x - chart.width / 2.0
  ana = chart.y + chart.height / 2.0 - box.y - box.height / 2.0
  ((east * 18.0 / chart.width).round(), (ana * 18.0 / chart.width).round())
}

test "the chart follows her, and picks out the walls that she's level with" {
  tab = enter_park()
  hold(tab, "right", 500ms)
  quarter_turn(tab)
  hold(tab, "right", 1s)
  expect charted(tab, ".nearest") == (-2.0, -4.0)
  expect charted(tab, ".needle circle") == (0.0, 4.0)

  side_walls = css(`.level rect[width="30"]`)
  expect tab.count(side_walls) == 0
  hold(tab, "up", 1s)
  expect tab.count(side_walls) == 2
}

test "dragging the needle turns the slice, until it's let go" {
  tab = enter_park()
  tab.point_at(css(".dial"), 440.0, 0.0)
  tab.pointer_down()
  tab.point_at(css(".dial"), -500.0, 500.0)
  tab.pointer_up()
  tab.point_at(css(".dial"), 0.0, -500.0)
  wait(2s)
  expect angle(tab) == "-135°"
}
