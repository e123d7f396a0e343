// How places and angles are put to the visitor.
import ../rules/angle { Angle, degree, fine }
import ../rules/visitor { Visitor }

// From -179 to 180, where positive is toward ana.
pub fn degrees(turn: Angle) -> Int { angle.shortest_turn(0, turn) / degree }

// A sketch that was made in the middle of a turn can leave the slice between two degrees.
pub fn exact_angle(turn: Angle) -> Text { "{F64(angle.shortest_turn(0, turn)) / F64(degree)}°" }

pub fn meters(centimeters: Int) -> Text {
  tenths = (centimeters.abs() + 5) / 10
  "{tenths / 10}.{tenths % 10} m"
}

pub fn position(visitor: Visitor) -> List<Text> {
  [
    offset(visitor.slice.fine_east / fine, "east", "west"),
    offset(visitor.north, "north", "south"),
    offset(visitor.slice.fine_ana / fine, "ana", "kata"),
  ]
}

fn offset(centimeters: Int, ahead: Str, behind: Str) -> Text {
  "{meters(centimeters)} {if centimeters <= -5 { behind } else { ahead }}"
}

expect degrees(270 * degree) == -90 and degrees(180 * degree) == 180
expect exact_angle(3596) == "-0.4°" and exact_angle(900) == "90°"
expect offset(-4, "ana", "kata") == "0.0 m ana" and offset(-195, "ana", "kata") == "2.0 m kata"
