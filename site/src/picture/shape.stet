// A picture is a list of shapes, to be painted in order. This file turns a section into shapes.
import math { tau }
import ../park/color { Color, white }
import ../rules/section { Block, Orb, Section }
import ./camera { Camera }
import ./outline { Pixel, hull }
import ./vector { Vector }

pub type Paint =
  | flat(Color)
  | ball(highlight: Pixel, radius: F64, color: Color)
  | glow(middle: Pixel, radius: F64, color: Color)
  | fade(solid_y: F64, clear_y: F64, color: Color)

pub fn Paint.color(self) -> Color {
  match self {
    :flat(color) | :ball(_, _, color) | :glow(_, _, color) | :fade(_, _, color) => color
  }
}

pub data Shape { outline: List<Pixel>, paint: Paint, opacity: F64 = 1.0, edge: Color? = none }

pub const shade = Color(0x2c2657)

const toward_sun = Vector { across: -0.5, north: -0.3, up: 0.81 }
const circle_corners = 64
const speck_radius_pixels = 2.0

pub fn of_section(section: Section, color: Color, camera: Camera) -> List<Shape> {
  match section {
    :block(block) => of_block(block, color, camera)
    :orb(orb) => [of_orb(orb, color, camera)]
  }
}

// Even a single point stops her, so no orb is drawn smaller than a speck. A small one is darkened
// and outlined too, since a bush can be the color of its lawn.
fn of_orb(orb: Orb, color: Color, camera: Camera) -> Shape {
  center = Vector.at(orb.middle)
  speck = speck_radius_pixels / camera.scale_at(center)
  ball = of_ball(center, max(orb.radius(), speck), color, camera)
  if orb.radius() >= 2.0 * speck { return ball }
  Shape { ..ball, paint: :flat(color.mixed(shade, 0.3)), edge: shade }
}

data Face { normal: Vector, corners: [Int; 4] }

// The numbers are positions in `corners_of`.
const faces = [
  Face { normal: Vector(-1, 0, 0), corners: [0, 2, 6, 4] },
  Face { normal: Vector(1, 0, 0), corners: [1, 3, 7, 5] },
  Face { normal: Vector(0, -1, 0), corners: [0, 1, 5, 4] },
  Face { normal: Vector(0, 1, 0), corners: [2, 3, 7, 6] },
  Face { normal: Vector(0, 0, -1), corners: [0, 1, 3, 2] },
  Face { normal: Vector(0, 0, 1), corners: [4, 5, 7, 6] },
]

pub fn corners_of(block: Block) -> List<Vector> {
  List.filled_by(
    8,
    corner => Vector(
      if corner % 2 == 0 { block.across.low } else { block.across.high },
      if corner / 2 % 2 == 0 { block.north.low } else { block.north.high },
      if corner / 4 == 0 { block.up.low } else { block.up.high },
    ),
  )
}

fn of_block(block: Block, color: Color, camera: Camera) -> List<Shape> {
  corners = corners_of(block)
  var shapes = List<Shape>()
  for face in faces {
    if face.normal.dot(camera.eye - corners[face.corners[0]]) <= 0.0 { continue }
    light = face.normal.dot(toward_sun)
    shapes.push(Shape {
      outline: camera.outline_of(face.corners.map(corner => corners[corner])),
      paint: :flat(color.mixed(white, light - 0.55).mixed(shade, 0.22 - 0.36 * light)),
      edge: color.mixed(shade, 0.4),
    })
  }

  shapes
}

pub fn of_ball(center: Vector, radius: F64, color: Color, camera: Camera) -> Shape {
  highlight = center + (toward_sun + (camera.eye - center).unit()) * (radius * 0.55)
  paint: Paint = if camera.project(highlight) is some(pixel) {
    :ball(pixel, 1.55 * radius * camera.scale_at(center), color)
  } else {
    :flat(color)
  }

  Shape { outline: ball_outline(center, radius, camera), paint }
}

// A glow around a ball.
pub fn halo(section: Section, color: Color, camera: Camera) -> List<Shape> {
  :orb(orb) = section else return []
  (center, reach) = (Vector.at(orb.middle), orb.radius() * 1.9)
  middle = camera.project(center) else return []
  paint = Paint.glow(middle, reach * camera.scale_at(center), color.mixed(white, 0.4))
  [Shape { outline: ball_outline(center, reach, camera), paint }]
}

// The edge of a ball is the circle where sight lines graze it, less whatever is underground.
fn ball_outline(center: Vector, radius: F64, camera: Camera) -> List<Pixel> {
  to_eye = camera.eye - center
  share = radius * radius / to_eye.dot(to_eye)
  if not (share < 1.0) { return [] }
  rim = circle(center + to_eye * share, radius * (1.0 - share).sqrt(), to_eye.unit())
  if center.up >= radius { return camera.outline_of(rim) }
  foot =
    level_circle(Vector { ..center, up: 0.0 }, (radius * radius - center.up * center.up).sqrt())
  hull(camera.outline_of(rim.filter(point => point.up >= 0.0)) + camera.outline_of(foot))
}

pub fn shadow_of(section: Section, camera: Camera) -> List<Pixel> {
  points = match section {
    :block(block) => corners_of(block)
    :orb(orb) => circle(Vector.at(orb.middle), orb.radius(), toward_sun.unit())
  }

  // The hull is taken on the ground, where nothing is behind the camera.
  fallen = points.map(point => point - toward_sun * (max(point.up, 0.0) / toward_sun.up))
  edge = hull(fallen.map(point => Pixel { x: point.across, y: point.north }))
  camera.outline_of(edge.map(corner => Vector { across: corner.x, north: corner.y }))
}

pub fn level_circle(center: Vector, radius: F64) -> List<Vector> {
  circle(center, radius, Vector(0, 0, 1))
}

const compass: List<Vector> =
  List.filled_by(circle_corners, corner => Vector.toward(tau * F64(corner) / F64(circle_corners)))

pub fn circle(center: Vector, radius: F64, axis: Vector) -> List<Vector> {
  first = axis.cross(if axis.up.abs() < 0.9 { Vector(0, 0, 1) } else { Vector(0, 1, 0) }).unit()
  second = axis.cross(first)
  compass.map(way => center + (first * way.across + second * way.north) * radius)
}
