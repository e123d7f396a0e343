// These follow README.md's steps, at both ends of each range that it gives.
import test_tabs { BrowserTab, css, wait }
import ./helpers {
  copy_link, copy_thin_court, enter_park, is_at, is_freshly_sealed, last_notice, open_link, walk,
}

with test_tabs

// She holds A for a little longer than it takes to get back to 0 ana.
fn go_in(tab: BrowserTab, ana: Int, north: Int) {
  tab.press("t")
  wait(1500ms)
  walk(tab, "d", ana)
  walk(tab, "w", north)
  walk(tab, "a", ana + 40)
}

test "README.md's steps get The Thin Court's prize" {
  set_time_limit(120s)
  (ana, north) = each((200, 500), (400, 600))
  tab = enter_park()
  go_in(tab, ana, north)
  expect last_notice(tab).starts_with("You took the prize from The Thin Court.")
  tab.press("r")
  wait(2s)
  expect is_at(tab, "0.0 m east, {north / 100}.0 m north, 0.4 m kata")
  expect tab.is_visible("On to The Cup")
}

test "README.md's steps build and share a courtyard" {
  set_time_limit(120s)
  (ana, north) = each((200, 600), (400, 500))
  tab = copy_thin_court()
  tab.type("Name", "Mine")
  tab.click("Seal it")
  go_in(tab, ana, north)
  friend = open_link(copy_link(tab), browser: "friend")
  expect friend.texts(css(".plaque h2")) == ["Mine"] and is_freshly_sealed(friend)
}
