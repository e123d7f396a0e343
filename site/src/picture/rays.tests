// A slow model of seeing, which follows a ray through the four-dimensional solids that stop her,
// and knows nothing of sections or polygons.
import ../park/park
import ../rules/angle { fine }
import ../rules/slice { Slice }
import ../rules/space { Solid }
import ./camera { Camera }
import ./outline { Pixel }

// How far along a ray it first meets a solid. Both lists are east, north, up and ana.
fn distance_to(solid: Solid, from: [F64], way: [F64]) -> F64? {
  var enter = 0.0, leave = F64.infinity()
  match solid {
    :box(box) => for axis, span in [box.east, box.north, box.up, box.ana] {
      // A ray that runs along a face, even exactly in it, is either always between the two or
      // never.
      if way[axis].abs() < 1e-12 {
        if not (F64(span.low) - 1e-6 <= from[axis] <= F64(span.high) + 1e-6) { return none }
        continue
      }

      (a, b) = ((F64(span.low) - from[axis]) / way[axis], (F64(span.high) - from[axis]) / way[axis])
      (enter, leave) = (max(enter, min(a, b)), min(leave, max(a, b)))
    }
    :ball(ball) => {
      var along = 0.0, squared = 0.0
      for axis, middle in [ball.east, ball.north, ball.up, ball.ana] {
        along += (F64(middle) - from[axis]) * way[axis]
        squared += (F64(middle) - from[axis]).powi(2)
      }

      enter = along - (F64(ball.radius).powi(2) - squared + along * along).sqrt()
    }
  }

  if 0.0 < enter < leave { enter } else { none }
}

pub fn first_hit(
  cutting: Slice,
  lens: Camera,
  pixel: Pixel,
  solids: [Solid] = park.verified.solids,
) -> Int? {
  (eye, ray, turn) = (lens.eye, lens.ray_through(pixel).unit(), angle.radians(cutting.turn))
  (east, ana) = (F64(cutting.fine_east / fine), F64(cutting.fine_ana / fine))
  from = [east + eye.across * turn.cos(), eye.north, eye.up, ana + eye.across * turn.sin()]
  way = [ray.across * turn.cos(), ray.north, ray.up, ray.across * turn.sin()]
  var nearest = if ray.up < 0.0 { -eye.up / ray.up } else { F64.infinity() }, hit: Int? = none
  for index, solid in solids {
    if distance_to(solid, from, way) is some(distance) and distance < nearest {
      (nearest, hit) = (distance, index)
    }
  }

  hit
}

// Sections are drawn to the nearest centimeter, so an edge may be a pixel or so out.
pub fn near(pixel: Pixel) -> List<Pixel> {
  [(0.0, 0.0), (1.5, 0.0), (-1.5, 0.0), (0.0, 1.5), (0.0, -1.5)].map(
    ((x, y)) => pixel + Pixel { x, y }
  )
}
