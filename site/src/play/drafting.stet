// Turns what she types into a wall.
import ../rules/design { Extent }
import ../rules/space { Span }

pub table Axis | label: Str {
  east         | "East"
  north        | "North"
  ana          | "Ana"
}

// What the fields hold before she has chosen a wall.
pub const first_wall = Extent { east: Span(100, 130), north: Span(-100, 100), ana: Span(-100, 100) }

pub fn Axis.span_of(self, wall: Extent) -> Span {
  match self {
    :east => wall.east
    :north => wall.north
    :ana => wall.ana
  }
}

// The from and the to of each direction, in turn.
pub fn as_typed(wall: Extent) -> List<Text> {
  Axis.all.flat_map(axis => ["{axis.span_of(wall).low}", "{axis.span_of(wall).high}"])
}

pub fn read_typed(typed: [Text]) -> Extent? {
  [west, east, south, north, kata, ana] =
    typed.filter_map(text => text.trim().replace("−", "-").to_int()) else return none
  Extent { east: Span(west, east), north: Span(south, north), ana: Span(kata, ana) }
}

expect read_typed(as_typed(first_wall)) == first_wall
expect read_typed(["100", " 130 ", "−100", "+100", "-100", "100"]) == first_wall
expect read_typed(["100", each("", "1.5", "ten"), "-100", "100", "-100", "100"]) is none
