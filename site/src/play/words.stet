// How places, angles and walls are put to the visitor.
import ../park/courtyard { Refusal }
import ../rules/angle { Angle, degree, fine }
import ../rules/design { Extent, Flaw }
import ../rules/space { Span }
import ../rules/visitor { Visitor }

// From -179 to 180, where positive is toward ana.
pub fn degrees(turn: Angle) -> Int { angle.shortest_turn(0, turn) / degree }

// A sketch that was made in the middle of a turn can leave the slice between two degrees.
pub fn exact_angle(turn: Angle) -> Text { "{F64(angle.shortest_turn(0, turn)) / F64(degree)}°" }

pub fn meters(centimeters: Int) -> Text {
  tenths = (centimeters.abs() + 5) / 10
  "{tenths / 10}.{tenths % 10} m"
}

pub fn position(visitor: Visitor) -> List<Text> {
  [
    offset(visitor.slice.fine_east / fine, "east", "west"),
    offset(visitor.north, "north", "south"),
    offset(visitor.slice.fine_ana / fine, "ana", "kata"),
  ]
}

fn offset(centimeters: Int, ahead: Str, behind: Str) -> Text {
  "{meters(centimeters)} {if centimeters <= -5 { behind } else { ahead }}"
}

pub fn wall(extent: Extent) -> Text {
  "east {from_to(extent.east)}, north {from_to(extent.north)}, ana {from_to(extent.ana)}"
}

fn from_to(span: Span) -> Text { "{span.low} to {span.high}".replace("-", "−") }

pub table explain_flaw(flaw: Flaw) -> Str {
  :bad_name       => "A name has to have 1 to 40 characters."
  :blank_name     => "A name can't be only white space."
  :too_many_walls => "A courtyard can't have more than 24 walls."
  :off_plot       => "A wall has to stay between −500 and 500 cm."
  :off_grid       => "A wall's from and to have to be multiples of 10 cm."
  :backward       => "A wall's from has to be less than its to."
  :near_middle    => "A wall can't be nearer than 80 cm to the middle in all three directions."
}

pub fn explain_refusal(reason: Refusal) -> Str {
  match reason {
    :not_closed => "It isn't closed. Walls have to surround the middle on all four sides, unbroken from 50 cm kata to 50 cm ana."
    :too_long => "A route can't pass the limit of 1 km or 25,000 moves."
    :not_reached => "Its route doesn't reach the prize."
  }
}

expect degrees(270 * degree) == -90 and degrees(180 * degree) == 180
expect exact_angle(3596) == "-0.4°" and exact_angle(900) == "90°"
expect offset(-4, "ana", "kata") == "0.0 m ana" and offset(-195, "ana", "kata") == "2.0 m kata"
