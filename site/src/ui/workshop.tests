import test_tabs { css, wait }
import ../helpers {
  angle, canvas, copy_thin_court, enter_park, enter_plot, hex_at, hold, last_notice, listed_walls,
  on_doorstep, position, quarter_turn, rename, samples, seal, type_wall,
}

with test_tabs

const thin_walls: List<Text> = [
  "1: east −300 to 300, north −300 to −270, ana −130 to 130",
  "2: east −300 to 300, north 270 to 300, ana −130 to 130",
  "3: east −300 to −270, north −270 to 270, ana −130 to 130",
  "4: east 270 to 300, north −270 to 270, ana −130 to 130",
]

test "the plot is empty until she builds, and a copy shows at once and stops her" {
  set_time_limit(120s)
  tab = enter_park()
  wall = hex_at(tab, 640.0, 490.0)
  tab.click("Build a courtyard")
  wait(200ms)
  expect position(tab) == on_doorstep and listed_walls(tab).is_empty()
  expect hex_at(tab, 640.0, 490.0) != wall and tab.count(css(".dial .nearest rect")) == 0

  tab.click("Start from The Thin Court")
  wait(200ms)
  expect listed_walls(tab) == thin_walls
  expect hex_at(tab, 640.0, 490.0) == wall and tab.count(css(".dial .nearest rect")) == 4

  hold(tab, "up", 1s)
  expect position(tab) == "0.0 m east, 46.2 m north, 0.0 m ana"
  before = samples(tab)
  quarter_turn(tab)
  expect samples(tab) != before
  for _ in 0..3 { quarter_turn(tab) }
  expect samples(tab) == before
}

test "a wall that breaks a rule is refused with the reason, and one undo removes the last one added" {
  set_time_limit(180s)
  tab = copy_thin_court()
  type_wall(tab, [80, 100, -100, 100, -100, 100])
  five = thin_walls + ["5: east 80 to 100, north −100 to 100, ana −100 to 100"]
  for (from, to, reason) in [
    (70, 100, "nearer than 80 cm to the middle"),
    (85, 100, "multiples of 10 cm"),
    (80, 80, "from has to be less than its to"),
    (80, 510, "between −500 and 500 cm"),
  ] {
    type_wall(tab, [from, to])
    expect last_notice(tab).contains(reason) and listed_walls(tab) == five
  }

  tab.type("East to", "wide")
  tab.click("Add wall")
  expect last_notice(tab).contains("a whole number") and listed_walls(tab) == five

  for number in 6..=24 { type_wall(tab, [80, 100 + number * 10]) }
  full = listed_walls(tab)
  type_wall(tab, [80, 500])
  expect last_notice(tab).contains("more than 24 walls") and listed_walls(tab) == full
  tab.click("Undo")
  expect full.size == 24 and listed_walls(tab) == full[..23]
}

test "she changes and removes walls by typing, and undoes each edit in turn" {
  set_time_limit(120s)
  tab = copy_thin_court()
  tab.type("Wall", "3")
  expect tab.value("East from") == "270" and tab.value("Ana to") == "130"
  tab.type("Ana from", "-40")
  tab.press("enter")
  changed = thin_walls[..3] + ["4: east 270 to 300, north −270 to 270, ana −40 to 130"]
  expect listed_walls(tab) == changed
  tab.click("Remove wall")
  expect listed_walls(tab) == thin_walls[..3]
  rename(tab, "Mine")
  tab.click("Start from The Nest")
  expect listed_walls(tab).size == 10 and tab.value("Name") == "Mine"

  for (name, walls) in [
    ("Mine", thin_walls[..3].list()),
    ("My courtyard", thin_walls[..3].list()),
    ("My courtyard", changed),
    ("My courtyard", thin_walls),
    ("My courtyard", List<Text>()),
  ] {
    tab.click("Undo")
    expect tab.value("Name") == name and listed_walls(tab) == walls
  }

  expect tab.is_disabled("Undo")
}

test "typing a name doesn't move her, a bad one is refused, and a draft outlasts a reload" {
  set_time_limit(120s)
  tab = copy_thin_court()
  rename(tab, "wasd get qe? btv")
  wait(1s)
  expect position(tab) == on_doorstep and angle(tab) == "0°"
  for name in ["", "x".repeat(41)] {
    rename(tab, name)
    expect last_notice(tab).contains("1 to 40 characters")
  }

  tab.reload()
  tab.click("Build a courtyard")
  expect listed_walls(tab) == thin_walls
  tab.click("Done")
  expect tab.texts(css(".plaque h2")) == ["wasd get qe? btv"]
}

test "a built courtyard isn't sketched, even under the name of one of the five" {
  set_time_limit(120s)
  (tab, unbuilt) = (copy_thin_court(), enter_plot(browser: "other"))
  rename(tab, "The Cup")
  for each_tab in [tab, unbuilt] {
    quarter_turn(each_tab)
    each_tab.press("b")
  }

  expect tab.texts(css(".sketchbook [role=tab]")) == unbuilt.texts(css(".sketchbook [role=tab]"))
  expect tab.is_visible(css("[role=tab]", text: "The Cup 0"))
}

test "on a phone, the workshop fits beside the picture, and its button is clear of the others" {
  set_time_limit(120s)
  (width, height) = each((320, 570), (360, 740), (800, 380))
  tab = copy_thin_court()
  tab.resize(width, height)
  rename(tab, "W".repeat(40))
  type_wall(tab, [80, 100, -100, 100, -100, 100])
  expect listed_walls(tab).size == 5
  expect not tab.overflows_horizontally(css("html, .park, .workshop"))
  expect not tab.bounding_box(css(".workshop")).overlaps(tab.bounding_box(canvas()))
  build = tab.bounding_box("Build a courtyard")
  expect not tab.bounding_boxes(css(".tools, .prizes button")).any(box => box.overlaps(build))
  tab.click("Done")
  expect tab.is_visible("Turn the slice") and not tab.overflows_horizontally(css(".plaque"))
}

test "a name of only spaces is refused with the reason, and the old name and the seal are kept" {
  set_time_limit(120s)
  tab = copy_thin_court()
  seal(tab)
  tab.click("Edit")
  rename(tab, "Maze")
  rename(tab, "   ")
  expect last_notice(tab).contains("only white space") and tab.value("Name") == "Maze"
  tab.click("Done")
  expect tab.texts(css(".plaque h2")) == ["Maze"] and tab.is_visible("Copy link")
}
