// The things on show, and the plots that they stand on.
import ../rules/angle { fine }
import ../rules/route { Move }
import ../rules/slice { Slice }
import ../rules/space { Area, Hyperball, Hyperbox, Solid, Span }
import ../rules/visitor { Visitor }
import ./color { Color }

// `exhibit` is filled in when the park is put together, and stays none for scenery.
pub data Part { solid: Solid, color: Color, exhibit: Text? = none }

// The middle of an exhibit's ground, in the home slice.
pub data Plot { east: Int = 0, north: Int = 0 }

pub data Exhibit { key name: Text, note: Text, plot: Plot, parts: List<Part> }

pub const plot_size = 1100

// A path runs this far south of the middle of each plot.
pub const doorstep_distance = 550

// Column 0 is straight ahead of the gate, and row 0 is the nearest to it.
pub fn Plot.new(column: Int, row: Int) -> Plot {
  Plot { east: column * plot_size, north: doorstep_distance + row * plot_size }
}

// These three are given measurements from the middle of the plot.
pub fn Plot.area(self, east: Span, north: Span) -> Area {
  Area { east: east.shifted(@east), north: north.shifted(@north) }
}

pub fn Plot.box(self, east: Span, north: Span, up: Span, ana: Span, color: Color) -> Part {
  Part {
    solid: :box(Hyperbox { east: east.shifted(@east), north: north.shifted(@north), up, ana }),
    color,
  }
}

pub fn Plot.ball(self, ball: Hyperball, color: Color) -> Part {
  Part {
    solid: :ball(Hyperball { ..ball, east: ball.east + @east, north: ball.north + @north }),
    color,
  }
}

// The way along the paths from the gate to this plot's doorstep.
pub fn Plot.approach(self) -> List<Move> {
  avenue = if @east < 0 { -plot_size / 2 } else { plot_size / 2 }
  [:across(avenue), :north(@north - doorstep_distance), :across(@east - avenue)]
}

pub fn Plot.doorstep(self) -> Visitor {
  Visitor { slice: Slice { fine_east: @east * fine }, north: @north - doorstep_distance }
}

pub fn Exhibit.solids(self) -> List<Solid> { @parts.map(part => part.solid) }
