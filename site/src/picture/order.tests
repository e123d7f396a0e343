import ../park/color { Color }
import ../park/park
import ../rules/angle { fine }
import ../rules/slice { Slice }
import ./camera { Camera, Screen }
import ./rays { first_hit }
import ./shape { Paint }

fn label(index: Int) -> Paint { :flat(Color(index)) }

// The park's shapes in painting order, each painted with the number of its solid.
fn labeled_shapes(cutting: Slice, lens: Camera) -> List<Shape> {
  var bodies = List<Body>()
  for index, part in park.parts {
    found = cutting.cut(part.solid) else continue
    shapes = shape.of_section(found, part.color, lens)
    bodies.push(Body(found, shapes.map(drawn => Shape { ..drawn, paint: label(index) })))
  }

  far_to_near(bodies, lens.eye).flat_map(body => body.shapes)
}

test "each pixel shows the solid that a ray through it meets first" {
  set_time_limit(120s)
  plot = park.exhibits[each(0..12)].plot
  (turn, bearing, dip, distance) =
    each((0, 0.5, 0.5, 900.0), (330, -0.3, 0.0, 0.0), (900, -0.7, 0.3, 500.0))
  cutting = Slice { fine_east: (plot.east + 21) * fine, fine_ana: 7 * fine, turn }
  head = Vector(0, plot.north - 550, 130)
  lens =
    Camera(head, bearing, dip, Screen { width: 900.0, height: 600.0 }, 500.0).backed_off(distance)
  shapes = labeled_shapes(cutting, lens)
  var solid_pixels = 0
  for cell in 0..600 {
    pixel = Pixel { x: F64(cell % 30) * 30.0 + 14.3, y: F64(cell / 30) * 30.0 + 14.3 }
    painted = shapes.last_where(drawn => outline.overlap(drawn.outline, [pixel]))?.paint
    if painted is not none { solid_pixels += 1 }
    expect rays.near(pixel).any(nearby => first_hit(cutting, lens, nearby).map(label) == painted)
  }

  expect solid_pixels > 10
}
