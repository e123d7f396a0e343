// The sculptures. Each is made to look like one thing at home, and another in a turned slice.
import ../rules/space { Hyperball, Span }
import ./color { Color, ana_rose, kata_blue }
import ./exhibit { Exhibit, Part, Plot }

pub const all: List<Exhibit> = [
  pearl(), tesseract(), two_rings(), floating_stone(), spiral(), stair(), giraffe(),
]

const ivory = Color(0xfaf3e3)
const vermilion = Color(0xe8553a)
const teal = Color(0x2aa6a0)
const violet = Color(0x8a63d2)

fn pearl() -> Exhibit {
  plot = Plot(-1, 0)
  note = "A ball with four dimensions. Every slice of it is an ordinary ball."
    + " Stand to one side and turn, and it shrinks to nothing in midair."
  ball = Hyperball { east: 0, north: 0, up: 220, ana: 0, radius: 220 }
  Exhibit { name: "The Pearl", note, plot, parts: [plot.ball(ball, Color(0xf7e1ea))] }
}

// The tesseract is a grid of three stretches in each direction: an end, the middle and the other
// end. A cell with no middle is a corner, and a cell with one middle is an edge.
fn tesseract() -> Exhibit {
  plot = Plot(1, 0)
  note = "The 32 edges of a four-dimensional cube. At home you see just twelve."
    + " Eight rose ones lead to a second cube, three meters toward ana."
  stretches = [Span(-175, -125), Span(-125, 125), Span(125, 175)]
  var parts = List<Part>()
  for cell in 0..81 {
    (east, north, up, ana) = (cell % 3, cell / 3 % 3, cell / 9 % 3, cell / 27)
    middles = [east, north, up, ana].count(stretch => stretch == 1)
    if middles > 1 { continue }
    parts.push(
      plot.box(
        stretches[east],
        stretches[north],
        stretches[up].shifted(175),
        stretches[ana].shifted(150),
        if middles == 0 { ivory } else if ana == 1 { ana_rose } else { violet },
      )
    )
  }

  Exhibit { name: "The Tesseract", note, plot, parts }
}

fn two_rings() -> Exhibit {
  plot = Plot(0, 1)
  note = "Two rings of beads with one center, and no direction in common."
    + " When you see all of one, you see just two beads of the other."
  var parts = List<Part>()
  for bead in 0..12 {
    (x, y) = on_circle(210, bead * 30)
    parts.push(plot.ball(Hyperball { east: x, north: y, up: 260, ana: 0, radius: 50 }, teal))
    parts.push(
      plot.ball(Hyperball { east: 0, north: 0, up: 260 + y, ana: x, radius: 50 }, vermilion)
    )
  }

  Exhibit { name: "Two Rings", note, plot, parts }
}

fn floating_stone() -> Exhibit {
  plot = Plot(-1, 2)
  note = "Nothing in the home slice holds it up. Look for its legs in another."
  (width, depth) = (Span(-70, 70), Span(-60, 60))
  parts: List<Part> = [
    plot.box(Span(-190, 190), Span(-90, 90), Span(270, 360), Span(-330, 330), vermilion),
    plot.box(width, depth, Span(0, 270), Span(190, 280), ana_rose),
    plot.box(width, depth, Span(0, 270), Span(-280, -190), kata_blue),
  ]

  Exhibit { name: "The Floating Stone", note, plot, parts }
}

fn spiral() -> Exhibit {
  plot = Plot(-1, 3)
  note = "Two strands wind around a mast, through east, ana, west and kata."
    + " Keep turning, and the beads seem to climb."
  slim = Span(-12, 12)
  var parts: List<Part> = [plot.box(slim, slim, Span(0, 600), slim, ivory)]
  for level in 0..10 {
    for strand, hue in [violet, teal] {
      (east, ana) = on_circle(100, level * 54 + strand * 180)
      bead = Hyperball { east, north: 0, up: 52 + level * 55, ana, radius: 52 }
      parts.push(plot.ball(bead, hue.mixed(ivory, F64(level) / 16.0)))
    }
  }

  Exhibit { name: "The Spiral", note, plot, parts }
}

fn stair() -> Exhibit {
  plot = Plot(1, 2)
  note = "A plain block, you might think. It's the fourth step of seven."
  parts = List.filled_by(
    7,
    step => plot.box(
      Span(-140, 140),
      Span(-110, 110),
      Span(0, 55 * (step + 1)),
      Span.around(90 * (step - 3), 45),
      kata_blue.mixed(ana_rose, F64(step) / 6.0),
    ),
  )

  Exhibit { name: "The Stair", note, plot, parts }
}

fn giraffe() -> Exhibit {
  plot = Plot(1, 3)
  note = "At home its plinth is empty. Whatever belongs here has wandered off toward ana."
  (coat, brown) = (Color(0xf0a93c), Color(0x8a5430))
  (width, slim) = (Span(-80, 80), Span(-35, 35))
  var parts: List<Part> = [
    plot.box(width, Span(-60, 60), Span(170, 280), Span(220, 480), coat),
    plot.box(width, slim, Span(280, 470), Span(420, 480), coat),
    plot.box(width, slim, Span(470, 530), Span(420, 550), coat),
    plot.box(width, slim, Span(470, 515), Span(550, 580), brown),
    plot.box(width, Span(-8, 8), Span(160, 270), Span(200, 220), brown),
  ]
  for side in [-1, 1] {
    (horn, leg) = (Span.around(side * 22, 7), Span.around(side * 42, 16))
    parts.push(plot.box(width, horn, Span(530, 570), Span(432, 446), brown))
    parts.push(plot.box(width, leg, Span(0, 170), Span(230, 260), brown))
    parts.push(plot.box(width, leg, Span(0, 170), Span(440, 470), brown))
  }

  Exhibit { name: "The Stray", note, plot, parts }
}

fn on_circle(radius: Int, degrees: Int) -> (Int, Int) {
  angle = F64(degrees).to_radians()
  (x, y) = (angle.cos() * F64(radius), angle.sin() * F64(radius))
  (x.round().to_int_clamped(), y.round().to_int_clamped())
}
