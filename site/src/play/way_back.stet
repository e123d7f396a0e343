// "Back to 0 ana". It's made of the turns and steps that she could make herself, at her own pace,
// so an attempt notes them like any others.
import ../rules/angle { degree, fine, half_turn, quarter_turn }
import ../rules/route { Move }
import ../rules/slice { Slice }
import ../rules/visitor { Visitor }
import ../rules/world { Prize }
import ./stroll { Refusal, Stroll, fastest_turn_degrees, walking_centimeters }

pub type Progress = under_way | arrived | jumped | cannot_jump(Refusal) | must_walk | at_limit

// Takes her one frame nearer. It's over once this returns anything but `:under_way`.
pub fn advance(edit strolling: Stroll, seconds: F64, prizes_left: [Prize]) -> Progress {
  here = strolling.viewpoint.visitor
  move = next_move(here, seconds) else return :arrived
  if strolling.attempt is some(trying) and route.is_too_long(trying.route + [move]) {
    return :at_limit
  }

  strolling.make(move)
  if strolling.viewpoint.visitor != here { return :under_way }

  // Something has stopped her. A jump would end an attempt, and a way round would change her north.
  if strolling.attempt is not none { return :must_walk }
  bearing = strolling.viewpoint.bearing
  landing = Visitor { slice: Slice { fine_east: here.slice.fine_east }, north: here.north }
  strolling.go_to(landing, prizes_left) catch reason { return :cannot_jump(reason) }
  strolling.look_by(bearing)
  :jumped
}

// She turns to the nearer of 90° and −90°, walks to 0 ana, and turns to 0°.
fn next_move(here: Visitor, seconds: F64) -> Move? {
  (turn, ana) = (here.slice.turn, here.slice.fine_ana / fine)
  goal = if ana == 0 { 0 } else if turn <= half_turn { quarter_turn } else { 3 * quarter_turn }
  if turn != goal {
    most = fastest_turn_degrees * F64(degree) * seconds
    return :turn(part_of(angle.shortest_turn(turn, goal), most))
  }

  if ana == 0 { return none }
  :across(part_of(if turn == quarter_turn { -ana } else { ana }, walking_centimeters * seconds))
}

// Even the shortest frame gets somewhere.
fn part_of(amount: Int, most: F64) -> Int {
  amount.sign() * most.round().to_int_clamped(1, amount.abs())
}
