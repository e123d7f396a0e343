// The hedge, the trees and the bushes. They're solids like any other, since whatever she sees has
// to stop her.
import random
import ../rules/space { Hyperball, Hyperbox, Span }
import ../rules/visitor { Visitor }
import ./color { Color, ana_rose, kata_blue }
import ./exhibit { Exhibit, Part, Plot, doorstep_distance, plot_size }

// All that's inside the hedge.
pub const extent = Hyperbox {
  east: Span(-2500, 2500),
  north: Span(-900, 6100),
  up: Span(0, 700),
  ana: Span(-1500, 1500),
}

// Gravel that runs between the plots, and a little way to each side of the home slice.
pub const paths: List<Hyperbox> = List.filled_by(
  4,
  row => flat(Span(-1800, 1800), Span.around(row * plot_size, 70), 80),
) + [-1, 1].map(side => flat(Span.around(side * plot_size / 2, 70), Span(0, 3 * plot_size), 80))

// Visitors build on this one.
pub const building_plot = Plot(0, 4)

// No plant reaches into this.
const clearing = Hyperbox {
  east: Span.around(building_plot.east, 600),
  north: Span.around(building_plot.north, 600),
  up: extent.up,
  ana: Span.around(0, 600),
}

const origin = Plot {}
const hedge_thickness = 80
const leaf_green = Color(0x3f9468)

pub fn surround(walker: Visitor) -> Bool {
  extent.east.in_fine_units().has(walker.slice.fine_east)
    and extent.north.has(walker.north)
    and extent.ana.in_fine_units().has(walker.slice.fine_ana)
}

pub fn plinth(plot: Plot) -> Hyperbox {
  flat(Span.around(plot.east, 290), Span.around(plot.north, 290), 130)
}

fn flat(east: Span, north: Span, ana_reach: Int) -> Hyperbox {
  Hyperbox { east, north, up: Span(0, 0), ana: Span.around(0, ana_reach) }
}

// Whatever grows is tinted by how far it is from home.
pub fn tinted(color: Color, ana: Int) -> Color {
  (halfway, far) = if ana > 0 { (Color(0xf2b866), ana_rose) } else { (Color(0x54c2c4), kata_blue) }
  distance = F64(ana.abs()) / 600.0
  color.mixed(halfway, distance).mixed(far, distance - 1.0)
}

pub fn hedge() -> List<Part> {
  (east, north, ana) = (extent.east, extent.north, extent.ana)
  (outer_east, outer_ana) = (east.widened(hedge_thickness), ana.widened(hedge_thickness))
  (up, green) = (Span(0, 110), Color(0x2f7358))
  ends(east).map(end => origin.box(end, north, up, ana, green))
    + ends(ana).map(end => origin.box(outer_east, north, up, end, tinted(green, end.low)))
    + ends(north).map(end => origin.box(outer_east, end, up, outer_ana, green))
}

fn ends(span: Span) -> [Span; 2] {
  [Span(span.low - hedge_thickness, span.low), Span(span.high, span.high + hedge_thickness)]
}

// Scatters plants through all four dimensions, so that some come and go with every turn. The first
// few are tried in the home slice. The seed is fixed, so every visitor gets the same park.
pub fn plants(exhibits: [Exhibit]) -> List<Part> {
  var taken = paths + exhibits.flat_map(shown => ground_of(shown))
  var dice = random.new(4), parts = List<Part>()
  for attempt in 0..1000 {
    east = dice.below(4600) - 2300
    north = dice.below(6600) - 700
    ana = if attempt < 60 { 0 } else { dice.below(2600) - 1300 }
    ball = Hyperball { east, north, up: 0, ana, radius: 70 + dice.below(90) }
    is_by_hedge = east.abs() > 1700 or north > 4200
    plant = if (attempt % 5 == 0 or (is_by_hedge and ana == 0)) and north > 300 {
      tree(ball)
    } else {
      bush(ball)
    }

    room = Hyperbox { ..plant[0].solid.bounds(), up: extent.up }
    if taken.any(other => other.meets(room)) { continue }
    taken.push(room)

    // One that's cleared away still takes up its room, so that no other grows in its place.
    if not room.meets(clearing) { parts.append(plant) }
  }

  parts
}

// The ground to keep clear for an exhibit, and for walking around it from its doorstep.
fn ground_of(shown: Exhibit) -> List<Hyperbox> {
  plot = shown.plot
  north = Span(plot.north - doorstep_distance - 100, plot.north + 100)
  forecourt = flat(Span.around(plot.east, 420), north, 560)
  shown.parts.map(part => part.solid.bounds()) + [forecourt, plinth(plot)]
}

// A bush is a ball that's half buried, so it swells out of the lawn as a slice nears its middle.
fn bush(ball: Hyperball) -> List<Part> { [origin.ball(ball, tinted(leaf_green, ball.ana))] }

fn tree(ball: Hyperball) -> List<Part> {
  (plot, slim, trunk) = (Plot { east: ball.east, north: ball.north }, Span(-18, 18), Span(0, 170))
  [
    origin.ball(Hyperball { ..ball, up: trunk.high + ball.radius }, tinted(leaf_green, ball.ana)),
    plot.box(slim, slim, trunk, Span.around(ball.ana, 18), Color(0x7a5240)),
  ]
}
