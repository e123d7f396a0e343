// How places, angles, walls and refusals are put to the visitor.
import ../park/courtyard
import ../rules/angle { Angle, degree, fine }
import ../rules/design { Extent, Flaw }
import ../rules/route
import ../rules/space { Span }
import ../rules/visitor { Visitor }
import ./stroll
import ./way_back { Progress }

const route_limit =
  "{route.most_centimeters / 100_000} km or {route.most_moves.with_commas()} moves"

// From -179 to 180, where positive is toward ana.
pub fn degrees(turn: Angle) -> Int { angle.shortest_turn(0, turn) / degree }

// A sketch that was made in the middle of a turn can leave the slice between two degrees.
pub fn exact_angle(turn: Angle) -> Text { "{F64(angle.shortest_turn(0, turn)) / F64(degree)}°" }

pub fn meters(centimeters: Int) -> Text {
  tenths = (centimeters.abs() + 5) / 10
  "{tenths / 10}.{tenths % 10} m"
}

pub fn position(visitor: Visitor) -> List<Text> {
  [
    offset(visitor.slice.fine_east / fine, "east", "west"),
    offset(visitor.north, "north", "south"),
    offset(visitor.slice.fine_ana / fine, "ana", "kata"),
  ]
}

fn offset(centimeters: Int, ahead: Str, behind: Str) -> Text {
  "{meters(centimeters)} {if centimeters <= -5 { behind } else { ahead }}"
}

pub fn wall(extent: Extent) -> Text {
  "east {from_to(extent.east)}, north {from_to(extent.north)}, ana {from_to(extent.ana)}"
}

fn from_to(span: Span) -> Text { "{span.low} to {span.high}".replace("-", "−") }

pub table explain_flaw(flaw: Flaw) -> Str {
  :bad_name       => "A name has to have 1 to 40 characters."
  :blank_name     => "A name can't be only white space."
  :too_many_walls => "A courtyard can't have more than 24 walls."
  :off_plot       => "A wall has to stay between −500 and 500 cm."
  :off_grid       => "A wall's from and to have to be multiples of 10 cm."
  :backward       => "A wall's from has to be less than its to."
  :near_middle    => "A wall can't be nearer than 80 cm to the middle in all three directions."
}

pub fn explain_refusal(reason: courtyard.Refusal) -> Text {
  match reason {
    :not_closed => "It isn't closed. Walls have to surround the middle on all four sides, unbroken from 50 cm kata to 50 cm ana."
    :too_long => "A route can't pass the limit of {route_limit}."
    :not_reached => "Its route doesn't reach the prize."
  }
}

pub table explain_jump(reason: stroll.Refusal) -> Str {
  :nowhere_to_stand => "There's nowhere to stand there."
  :in_footprint     => "That courtyard still has its prize. Turn your slice to get in."
}

// What she's told as "Back to 0 ana" ends.
pub table explain_progress(progress: Progress) -> Text? {
  :under_way or :arrived          => none
  :jumped                         => "Something was in the way, so you jumped the rest of it."
  :cannot_jump(:nowhere_to_stand) => "Something stands at 0 ana here. Step aside, and try again."
  :cannot_jump(:in_footprint)     => "The way is blocked, and you can't jump into a courtyard that still has its prize."
  :must_walk                      => "Something is in the way, and a jump would end your attempt. Step aside, and try again."
  :at_limit                       => "Going any farther would pass your attempt's limit of {route_limit}."
}

expect route_limit == "1 km or 25,000 moves"
expect degrees(270 * degree) == -90 and degrees(180 * degree) == 180
expect exact_angle(3596) == "-0.4°" and exact_angle(900) == "90°"
expect offset(-4, "ana", "kata") == "0.0 m ana" and offset(-195, "ana", "kata") == "2.0 m kata"
