import test_tabs { BrowserTab, css, wait }
import ../helpers {
  angle, at_the_gate, canvas, copy_link, copy_thin_court, enter_park, go_round, hold, is_draft,
  is_freshly_sealed, last_notice, listed_walls, on_doorstep, open_link, position, rename, seal,
  shows_prize, start_again, type_wall, walk_to_plot,
}
import ../park/courtyard { lid, short_east_wall, thin_court, way_round }
import ../play/writing { forged_link, slowest_link, usual_link }

with test_tabs

const good = writing.link_to(thin_court(edits: [:rename("Theirs")]).sealed_by(way_round))

fn plaque_name(tab: BrowserTab) -> Text { tab.texts(css(".plaque h2")).join("") }

test "a link opens in another browser with its name and its prize, and leaves that one's draft alone" {
  set_time_limit(180s)
  name = "<b>Tilt</b> & Ünd"
  builder = copy_thin_court()
  builder.click("Start from The Slant")
  rename(builder, name)
  builder.click("Seal it")
  builder.type("Angle of the slice", "45")
  builder.focus(canvas())
  wait(2s)
  for (key, time) in [("right", 1300ms), ("up", 1400ms), ("left", 1300ms)] {
    hold(builder, key, time)
  }

  friend = copy_thin_court(browser: "friend")
  type_wall(friend, [80, 100, -100, 100, -100, 100])
  (walls, saved) = (listed_walls(friend), friend.stored(:local, "courtyard"))
  tab = open_link(copy_link(builder), browser: "friend")
  expect position(tab) == on_doorstep and plaque_name(tab) == name and shows_prize(tab)
  expect listed_walls(friend) == walls and is_draft(friend) and not tab.is_visible("Edit")
  tab.click("Show me the way")
  wait(5s)
  expect last_notice(tab).starts_with("You took the prize from {name}.")
  expect tab.is_visible("0 of 5 prizes") and tab.stored(:local, "prizes") is none

  tab.click("Back to my courtyard")
  expect plaque_name(tab) == "My courtyard" and is_draft(tab) and tab.address() == "/"
  tab.click("Edit")
  expect listed_walls(tab) == walls and tab.stored(:local, "courtyard") == saved
}

test "a bad link is refused with its reason, and the visit starts at the gate with her own courtyard" {
  set_time_limit(120s)
  (link, reason) = each(
    (forged_link(thin_court(edits: [:add(lid)]), way_round), "doesn't reach the prize"),
    (forged_link(thin_court(edits: [:change(3, short_east_wall)]), way_round), "isn't closed"),
    (forged_link(thin_court(), [:north(-100_001)]), "the limit"),
    (good[..good.size / 2], "damaged"),
    (good + "%E0%A4%A", "damaged"),
  )
  own = copy_thin_court()
  saved = own.stored(:local, "courtyard")
  tab = open_link(link)
  expect last_notice(tab).contains(reason) and position(tab) == at_the_gate
  tab.click("Build a courtyard")
  wait(200ms)
  expect is_draft(tab) and not shows_prize(tab) and tab.stored(:local, "courtyard") == saved
}

test "her own link has its prize untaken, and taking that leaves her own prize where it is" {
  set_time_limit(180s)
  own = copy_thin_court()
  seal(own)
  tab = open_link(copy_link(own))
  go_round(tab)
  expect tab.has_text(css(".plaque"), "The prize is yours") and shows_prize(own)

  // She's inside as her own prize comes back.
  tab.click("Back to my courtyard")
  wait(200ms)
  expect position(tab) == on_doorstep and angle(tab) == "0°" and shows_prize(tab)
  go_round(tab)
  expect shows_prize(open_link(copy_link(tab))) and not shows_prize(own)
}

test "a reload puts a link's prize back, and her on its doorstep" {
  set_time_limit(120s)
  tab = open_link(usual_link())
  go_round(tab)
  expect tab.has_text(css(".plaque"), "The prize is yours")
  tab.reload()
  wait(200ms)
  expect is_freshly_sealed(tab)
}

test "a link's courtyard stays through another tab's edits, and starting over puts its prize back" {
  set_time_limit(180s)
  (tab, own) = (open_link(good), copy_thin_court())
  go_round(tab)
  type_wall(own, [-500, 500, 80, 100, -500, 500])
  wait(200ms)
  expect plaque_name(tab) == "Theirs" and tab.has_text(css(".plaque"), "The prize is yours")
  start_again(own)
  expect position(tab) == at_the_gate
  walk_to_plot(tab)
  expect plaque_name(tab) == "Theirs" and shows_prize(tab)
  tab.click("Build a courtyard")
  expect listed_walls(tab).size == 5 and tab.address() == "/"
}

test "a link that's pasted into an open tab opens too" {
  set_time_limit(120s)
  tab = copy_thin_court()
  tab.click("Seal it")
  tab.visit("/#{good}")
  wait(200ms)
  expect plaque_name(tab) == "Theirs" and not tab.is_visible("Give up")
  tab.visit("/#{good[..40]}")
  wait(200ms)
  expect last_notice(tab).contains("damaged") and position(tab) == at_the_gate
}

test "with the storage full, she can still seal and share" {
  set_time_limit(120s)
  tab = enter_park()
  tab.set_storage_full(true)
  tab.click("Build a courtyard")
  tab.click("Start from The Thin Court")
  rename(tab, "Theirs")
  seal(tab)
  expect tab.has_text(css(".plaque"), "storage is full") and shows_prize(tab)
  expect shows_prize(open_link(copy_link(tab), browser: "friend"))
}

test "the slowest link opens" {
  set_time_limit(120s)
  tab = open_link("")
  tab.visit("/#{slowest_link()}")
  wait(200ms)
  expect position(tab) == on_doorstep and tab.has_text(css(".plaque"), "It's sealed")
}

// This was copied when a name could be three spaces.
const unnamed = "courtyard=eyJuYW1lIjoiICAgIiwid2FsbHMiOltbLTMwMCwzMDAsLTMwMCwtMjcwLC0xMzAsMTMwXS"
  + "xbLTMwMCwzMDAsMjcwLDMwMCwtMTMwLDEzMF0sWy0zMDAsLTI3MCwtMjcwLDI3MCwtMTMwLDEzMF0sWz"
  + "I3MCwzMDAsLTI3MCwyNzAsLTEzMCwxMzBdXSwicm91dGUiOiJ0OTAwIGEyNDAgbjU2MCBhLTI0MCJ9"

test "a link whose name is only spaces opens as My courtyard, and its guide takes the prize" {
  set_time_limit(120s)
  tab = open_link(unnamed)
  expect plaque_name(tab) == "My courtyard" and shows_prize(tab)
  tab.click("Show me the way")
  wait(5s)
  expect last_notice(tab).starts_with("You took the prize from My courtyard.")
}
