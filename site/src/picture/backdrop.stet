// The sky and the ground. The ground has three dimensions, so its markings are flat boxes that the
// slice cuts like anything else.
import ../park/color { Color, ana_rose, kata_blue, white }
import ../park/grounds { extent }
import ../park/park
import ../rules/angle { fine }
import ../rules/slice { Slice }
import ../rules/space { Hyperbox, Span }
import ./camera { Camera }
import ./outline { Pixel }
import ./shape { Paint, Shape }
import ./vector { Vector }

pub const haze = Color(0xfbe9d7)
pub const lawn = Color(0x8cc474)
pub const gravel = Color(0xeadfc4)
const zenith = Color(0xa9b4ee)

const stripe_width = 200

data Marking { ground: Hyperbox, color: Color, opacity: F64 = 1.0 }

const markings: List<Marking> = [Marking { ground: extent, color: lawn }]
  + stripes(extent.ana, 1).map(ana => Marking {
    ground: Hyperbox { ..extent, ana: ana.widened(1) },
    color: grounds.tinted(lawn, ana.middle()),
  })
  + stripes(extent.east, 2).map(east => mown(Hyperbox { ..extent, east }))
  + stripes(extent.north, 2).map(north => mown(Hyperbox { ..extent, north }))
  + grounds.paths.map(ground => Marking { ground, color: gravel })
  + (park.exhibits.map(shown => shown.plot) + [grounds.building_plot]).map(plot => Marking {
    ground: grounds.plinth(plot),
    color: Color(0xd9cdb8),
  })

fn stripes(span: Span, spacing: Int) -> List<Span> {
  count = (span.high - span.low).ceil_div(stripe_width * spacing)
  List.filled_by(
    count,
    stripe => Span(0, stripe_width).shifted(span.low + stripe * stripe_width * spacing),
  )
}

fn mown(ground: Hyperbox) -> Marking { Marking { ground, color: white, opacity: 0.08 } }

pub fn ground(slice: Slice, camera: Camera) -> List<Shape> {
  var shapes: List<Shape> = [wash(camera, :flat(haze))]
  for marking in markings {
    block = slice.cut_box(marking.ground)
    if block.is_empty() { continue }
    shapes.push(Shape {
      outline: patch(block.across, block.north, camera),
      paint: :flat(marking.color),
      opacity: marking.opacity,
    })
  }

  shapes
}

// A dashed line marks the north-south line through her, which stays put when the slice turns.
pub fn hinge(camera: Camera) -> List<Shape> {
  stripes(extent.north, 1).map(north => Shape {
    outline: patch(Span(-2, 2), north.widened(-50), camera),
    paint: :flat(white),
    opacity: 0.8,
  })
}

// The sky is painted over the ground and its shadows, which fade into it with distance.
pub fn sky(slice: Slice, camera: Camera) -> List<Shape> {
  skyline = camera.row_of_ground(7000.0)
  overhead = zenith.mixed(
    if slice.fine_ana > 0 { ana_rose } else { kata_blue },
    F64(slice.fine_ana.abs() / fine) / 1000.0,
  )
  [
    wash(camera, :fade(skyline, camera.row_of_ground(3400.0), haze)),
    wash(camera, :fade(-0.1 * camera.screen.height, skyline, overhead)),
  ]
}

fn patch(across: Span, north: Span, camera: Camera) -> List<Pixel> {
  camera.outline_of([
    Vector(across.low, north.low, 0),
    Vector(across.high, north.low, 0),
    Vector(across.high, north.high, 0),
    Vector(across.low, north.high, 0),
  ])
}

fn wash(camera: Camera, paint: Paint) -> Shape {
  Shape { outline: camera.frame().corners(), paint }
}
