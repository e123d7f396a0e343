// The visitor, in a red coat and a straw hat. All of her fits in the body that walls stop.
import ../park/color { Color }
import ./camera { Camera }
import ./outline { hull }
import ./shape { Shape, level_circle, shade }
import ./vector { Vector }

// `facing` is a bearing in radians, and `walked` is how far she has come since she last stood
// still.
pub data Pose { facing: F64 = 0.0, walked: F64 = 0.0 }

pub const coat = Color(0xd8383a)
const straw = Color(0xf8e3a1)
const dark = Color(0x3b2a35)

pub fn shapes(feet: Vector, pose: Pose, camera: Camera) -> List<Shape> {
  ahead = Vector.toward(pose.facing)
  hip = ahead.cross(Vector(0, 0, 8))
  swing = ahead * (18.0 * (pose.walked / 28.0).sin())
  [
    taper(feet + hip + swing, 5.0, feet + hip + Vector(0, 0, 50), 5.0, dark, camera),
    taper(feet - hip - swing, 5.0, feet - hip + Vector(0, 0, 50), 5.0, dark, camera),
    coat_shape(feet, camera),
    shape.of_ball(feet + ahead * 3.0 + Vector(0, 0, 116), 13.0, Color(0xb9774f), camera),
    taper(feet + Vector(0, 0, 128), 22.0, feet + Vector(0, 0, 130), 22.0, straw, camera),
    taper(feet + Vector(0, 0, 130), 12.0, feet + Vector(0, 0, 140), 10.0, straw, camera),
  ]
}

pub fn coat_shape(feet: Vector, camera: Camera) -> Shape {
  taper(feet + Vector(0, 0, 42), 25.0, feet + Vector(0, 0, 104), 11.0, coat, camera)
}

pub fn shadow(feet: Vector, camera: Camera) -> Shape {
  Shape {
    outline: camera.outline_of(level_circle(feet + Vector(10, 6, 0), 30.0)),
    paint: :flat(shade),
    opacity: 0.25,
  }
}

// The solid between two level circles.
fn taper(
  bottom: Vector,
  bottom_radius: F64,
  top: Vector,
  top_radius: F64,
  color: Color,
  camera: Camera,
) -> Shape {
  rims = camera.outline_of(level_circle(bottom, bottom_radius))
    + camera.outline_of(level_circle(top, top_radius))
  Shape { outline: hull(rims), paint: :flat(color), edge: color.mixed(shade, 0.4) }
}
