import math { pi }
import ../picture/camera { Screen }
import ../picture/scene { Viewpoint }

fn sketched(north: Int, is_through_eyes: Bool, bearing: F64 = 0.0) -> List<Text> {
  viewpoint = Viewpoint { visitor: Visitor { north }, bearing, is_through_eyes }
  composed = scene.compose(viewpoint, [], Screen { width: 1280.0, height: 800.0 })
  of_all(composed.exhibits_in_sight, viewpoint.visitor).map(sketch => sketch.exhibit)
}

test "from the gate she sketches only what's near" {
  expect sketched(0, each(false, true)) == ["The Thin Court"]
}

test "she doesn't sketch what's behind her back" {
  expect sketched(0, true, bearing: pi).is_empty()
}

test "she doesn't sketch what a wall hides, but does sketch a wall that fills her view" {
  expect sketched(790, false) == ["The Thin Court", "Two Rings"]
  expect sketched(794, true) == ["The Thin Court"]
}
