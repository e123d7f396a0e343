import math { pi }
import ../picture/camera { Screen }
import ../picture/scene { Viewpoint }
import ../rules/visitor { at_gate }

fn sketched(north: Int, is_through_eyes: Bool, bearing: F64 = 0.0) -> List<Text> {
  viewpoint = Viewpoint { visitor: Visitor { north }, bearing, is_through_eyes }
  composed = scene.compose(viewpoint, [], Screen { width: 1280.0, height: 800.0 })
  of_all(composed.exhibits_in_sight, viewpoint.visitor).map(sketch => sketch.exhibit)
}

test "from the gate she sketches only what's near" {
  expect sketched(0, each(false, true)) == ["The Thin Court"]
}

test "she doesn't sketch what's behind her back" {
  expect sketched(0, true, bearing: pi).is_empty()
}

test "she doesn't sketch what a wall hides, but does sketch a wall that fills her view" {
  expect sketched(790, false) == ["The Thin Court", "Two Rings"]
  expect sketched(794, true) == ["The Thin Court"]
}

// The Thin Court's front wall is 2.5 meters north, and reaches 3 meters east and 1.3 toward ana.
test "she sketches from 8 meters in any direction, and not from a centimeter farther" {
  (turn, across, north, farther_across, farther_north) = each(
    (0, 0, -550, 0, -1),
    (0, 0, 1650, 0, 1),
    (0, 1100, 260, 1, 0),
    (0, -300 - 480, 250 - 640, -1, 0),
    (900, 930, 260, 1, 0),
    (900, -930, 260, -1, 0),
  )
  walker = at_gate.turned(turn).walked([], across, north)
  expect of_all(["The Thin Court"], walker).map(sketch => sketch.place()) == [walker]
  expect of_all(["The Thin Court"], walker.walked([], farther_across, farther_north)).is_empty()
}

test "every exhibit is sketched as her slice cuts it, but only when it's in sight" {
  shown = park.exhibits[each(0..12)]
  walker = shown.plot.doorstep().turned(900)
  cut = form.of(shown.solids(), walker.slice) else panic("a quarter turn cuts every exhibit")
  names = park.exhibits.map(other => other.name)
  expect of_all(names, walker).has(Sketch(shown.name, cut, walker))
  expect of_all(names.filter(name => name != shown.name), walker)
    .all(sketch => sketch.exhibit != shown.name)
}

test "she sketches a court through the glow of its prize" {
  viewpoint = Viewpoint { visitor: Visitor { north: 440 }.turned(900), is_through_eyes: true }
  jewels = park.verified.prizes.map(prize => prize.jewel)
  composed = scene.compose(viewpoint, jewels, Screen { width: 1280.0, height: 800.0 })
  expect of_all(composed.exhibits_in_sight, viewpoint.visitor).map(sketch => sketch.exhibit)
    == ["The Thin Court"]
}
