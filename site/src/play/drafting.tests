// It's on open ground, this many centimeters east of the middle, on a plan of this scale.
fn pointer_at(east: Int, centimeters_a_pixel: F64, is_mouse: Bool) -> Pointer {
  at = Mark { right: east, up: 200 }
  Pointer { id: 1, is_mouse, x: F64(east) / centimeters_a_pixel, y: 0.0, at }
}

fn is_drag(is_mouse: Bool, centimeters_a_pixel: F64, easts: [Int]) -> Bool {
  var drag = Plan.east_north.draw_from(pointer_at(0, centimeters_a_pixel, is_mouse))
  for east in easts { drag.follow(pointer_at(east, centimeters_a_pixel, is_mouse)) }
  drag.wanted() is not none
}

test "a mouse drags once it has gone 20 cm, on a plan of any size" {
  scale = each(1.0, 4.0)
  expect not is_drag(true, scale, [19, -19]) and is_drag(true, scale, [20, 0])
}

test "a finger has to pass both 10 pixels and 20 cm, whichever is the farther" {
  expect not is_drag(false, 4.0, [40, -40]) and is_drag(false, 4.0, [41, 0])
  expect not is_drag(false, 1.0, [19, -19]) and is_drag(false, 1.0, [20, 0])
}
