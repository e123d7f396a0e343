// These compare what's painted with a slow model, which follows a ray through the
// four-dimensional solids and knows nothing of sections or polygons.
import ../park/color { Color }
import ../park/park
import ../rules/angle { fine }
import ../rules/slice { Slice }
import ../rules/space { Solid }
import ./camera { Camera, Screen }
import ./shape { Paint }

// How far along a ray it first meets a solid. Both lists are east, north, up and ana.
fn distance_to(solid: Solid, from: [F64], way: [F64]) -> F64? {
  var enter = 0.0, leave = F64.infinity()
  match solid {
    :box(box) => for axis, span in [box.east, box.north, box.up, box.ana] {
      (a, b) = ((F64(span.low) - from[axis]) / way[axis], (F64(span.high) - from[axis]) / way[axis])
      (enter, leave) = (max(enter, min(a, b)), min(leave, max(a, b)))
    }
    :ball(ball) => {
      var along = 0.0, squared = 0.0
      for axis, middle in [ball.east, ball.north, ball.up, ball.ana] {
        along += (F64(middle) - from[axis]) * way[axis]
        squared += (F64(middle) - from[axis]).powi(2)
      }

      enter = along - (F64(ball.radius).powi(2) - squared + along * along).sqrt()
    }
  }

  if 0.0 < enter < leave { enter } else { none }
}

fn first_hit(cutting: Slice, lens: Camera, pixel: Pixel) -> Int? {
  (eye, ray, turn) = (lens.eye, lens.ray_through(pixel).unit(), angle.radians(cutting.turn))
  (east, ana) = (F64(cutting.fine_east / fine), F64(cutting.fine_ana / fine))
  from = [east + eye.across * turn.cos(), eye.north, eye.up, ana + eye.across * turn.sin()]
  way = [ray.across * turn.cos(), ray.north, ray.up, ray.across * turn.sin()]
  var nearest = if ray.up < 0.0 { -eye.up / ray.up } else { F64.infinity() }, hit: Int? = none
  for index, solid in park.verified.solids {
    if distance_to(solid, from, way) is some(distance) and distance < nearest {
      (nearest, hit) = (distance, index)
    }
  }

  hit
}

fn label(index: Int) -> Paint { :flat(Color(index)) }

// The park's shapes in painting order, each painted with the number of its solid.
fn labeled_shapes(cutting: Slice, lens: Camera) -> List<Shape> {
  var bodies = List<Body>()
  for index, part in park.parts {
    found = cutting.cut(part.solid) else continue
    shapes = shape.of_section(found, part.color, lens)
    bodies.push(Body(found, shapes.map(drawn => Shape { ..drawn, paint: label(index) })))
  }

  far_to_near(bodies, lens.eye).flat_map(body => body.shapes)
}

test "each pixel shows the solid that a ray through it meets first" {
  set_time_limit(120s)
  plot = park.exhibits[each(0..12)].plot
  (turn, bearing, dip, distance) =
    each((0, 0.5, 0.5, 900.0), (330, -0.3, 0.0, 0.0), (900, -0.7, 0.3, 500.0))
  cutting = Slice { fine_east: (plot.east + 21) * fine, fine_ana: 7 * fine, turn }
  head = Vector(0, plot.north - 550, 130)
  lens =
    Camera(head, bearing, dip, Screen { width: 900.0, height: 600.0 }, 500.0).backed_off(distance)
  shapes = labeled_shapes(cutting, lens)
  var solid_pixels = 0
  for cell in 0..600 {
    pixel = Pixel { x: F64(cell % 30) * 30.0 + 14.3, y: F64(cell / 30) * 30.0 + 14.3 }
    painted = shapes.last_where(drawn => outline.overlap(drawn.outline, [pixel]))?.paint
    if painted is not none { solid_pixels += 1 }

    // Sections are drawn to the nearest centimeter, so an edge may be a pixel or so out.
    nearby = [(0.0, 0.0), (1.5, 0.0), (-1.5, 0.0), (0.0, 1.5), (0.0, -1.5)]
    expect nearby.any(
      ((x, y)) => first_hit(cutting, lens, pixel + Pixel { x, y }).map(label) == painted
    )
  }

  expect solid_pixels > 10
}
