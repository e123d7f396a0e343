// A pinhole camera inside the slice.
import ./outline { Frame, Pixel }
import ./vector { Vector }

pub data Screen { width: F64, height: F64 }

pub type Camera {
  pub readonly eye: Vector,
  pub readonly screen: Screen,
  forward: Vector,
  right: Vector,
  upward: Vector,
  focal_length: F64,
}

// A turn can leave a wall one centimeter from her eyes, and it still has to be drawn.
const nearest_depth = 0.25

// `bearing` is clockwise from north and `dip` is below the horizon, both in radians. The focal
// length is in pixels.
pub fn Camera.new(
  eye: Vector,
  bearing: F64,
  dip: F64,
  screen: Screen,
  focal_length: F64,
) -> Camera {
  level = Vector.toward(bearing)
  forward = level * dip.cos() - Vector { up: dip.sin() }
  right = level.cross(Vector { up: 1.0 })
  Camera { eye, screen, forward, right, upward: right.cross(forward), focal_length }
}

pub fn Camera.backed_off(self, distance: F64) -> Camera {
  Camera { ..self, eye: @eye - @forward * distance }
}

pub fn Camera.frame(self) -> Frame {
  Frame { left: 0.0, top: 0.0, right: @screen.width, bottom: @screen.height }
}

fn Camera.depth(self, point: Vector) -> F64 { (point - @eye).dot(@forward) }

// How many pixels a centimeter covers at this point.
pub fn Camera.scale_at(self, point: Vector) -> F64 {
  @focal_length / max(@depth(point), nearest_depth)
}

fn Camera.pixel_of(self, point: Vector) -> Pixel {
  (offset, scale) = (point - @eye, @scale_at(point))
  Pixel {
    x: @screen.width / 2.0 + offset.dot(@right) * scale,
    y: @screen.height / 2.0 - offset.dot(@upward) * scale,
  }
}

pub fn Camera.project(self, point: Vector) -> Pixel? {
  if @depth(point) < nearest_depth { none } else { @pixel_of(point) }
}

// The outline of a flat convex polygon, without the part that's behind the camera.
pub fn Camera.outline_of(self, corners: [Vector]) -> List<Pixel> {
  var pixels = List<Pixel>()
  for index, corner in corners {
    next = corners[(index + 1) % corners.size]
    (here, there) = (@depth(corner) - nearest_depth, @depth(next) - nearest_depth)
    if here >= 0.0 { pixels.push(@pixel_of(corner)) }
    if (here >= 0.0) != (there >= 0.0) {
      pixels.push(@pixel_of(corner + (next - corner) * (here / (here - there))))
    }
  }

  pixels
}

pub fn Camera.ray_through(self, pixel: Pixel) -> Vector {
  @forward * @focal_length
    + @right * (pixel.x - @screen.width / 2.0)
    - @upward * (pixel.y - @screen.height / 2.0)
}

// It's none for a pixel in the sky.
pub fn Camera.ground_under(self, pixel: Pixel) -> Vector? {
  ray = @ray_through(pixel)
  if ray.up >= 0.0 { none } else { @eye - ray * (@eye.up / ray.up) }
}

// How far down the screen the ground is drawn, at this distance straight ahead.
pub fn Camera.row_of_ground(self, distance: F64) -> F64 {
  @pixel_of(Vector { ..@eye, up: 0.0 } + Vector { ..@forward, up: 0.0 }.unit() * distance).y
}
