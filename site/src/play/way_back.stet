// "Back to 0 ana". It's made of the turns and steps that she could make herself, at her own pace,
// so an attempt notes them like any others.
import ../park/grounds
import ../rules/angle { degree, fine, half_turn, quarter_turn }
import ../rules/route { Move }
import ../rules/slice { Slice }
import ../rules/visitor { Visitor }
import ../rules/world { Prize }
import ./stroll { Refusal, Stroll, fastest_turn_degrees, walking_centimeters }

pub type Progress = under_way | arrived | jumped | cannot_jump(Refusal) | must_walk | at_limit

// Takes her one frame nearer. It's over once this returns anything but `:under_way`.
pub fn advance(edit strolling: Stroll, seconds: F64, prizes_left: [Prize]) -> Progress {
  spec start = her(old strolling)

  // It never changes her east, her north or her choice of view.
  claim her(strolling).slice.fine_east == start.slice.fine_east
  claim her(strolling).north == start.north
  claim strolling.viewpoint.is_through_eyes == (old strolling).viewpoint.is_through_eyes

  // It never ends an attempt, or takes one past its limit.
  claim if (old strolling).attempt is some(before) {
    strolling.attempt is some(after)
      and (route.is_too_long(before.route) or not route.is_too_long(after.route))
  }

  // She never gets farther from 0 ana, and if she's there already she only turns.
  claim her(strolling).slice.fine_ana.abs() <= start.slice.fine_ana.abs()
  claim if is_at_0_ana(start) { her(strolling).stands_with(start) }
  claim if result is :arrived | :jumped {
    is_at_0_ana(her(strolling)) and her(strolling).slice.turn == 0
  }

  // Outside an attempt, it gives up only where no jump may land.
  spec goal = Visitor { ..start, slice: Slice { fine_east: start.slice.fine_east } }
  claim if (old strolling).attempt is none and result is :cannot_jump(_) | :must_walk | :at_limit {
    not grounds.surround(goal)
      or goal.is_in_any(strolling.built.solids)
      or any prize in prizes_left { prize.footprint_bars(goal) }
  }

  // It's no way to a prize that she couldn't walk to.
  claim if result == :jumped {
    every prize in prizes_left {
      prize.room_shuts_out(her(strolling)) and not prize.footprint_bars(her(strolling))
    }
  } else {
    her(strolling) == start or any move: Move {
      her(strolling) == route.after_move(start, strolling.built.solids, move)
    }
  }

  // It never jumps into a built courtyard that still has its prize.
  claim if result == :jumped and strolling.built.prize() is some(prize) and prizes_left.has(prize) {
    not strolling.built.takes_up(her(strolling))
  }

  here = strolling.viewpoint.visitor
  move = next_move(here, seconds) else return :arrived
  if strolling.attempt is some(trying) and not trying.has_room_for(move) { return :at_limit }

  strolling.make(move)
  if strolling.viewpoint.visitor != here { return :under_way }

  // Something has stopped her. A jump would end an attempt, and a way round would change her north.
  if strolling.attempt is not none { return :must_walk }
  bearing = strolling.viewpoint.bearing
  landing = Visitor { slice: Slice { fine_east: here.slice.fine_east }, north: here.north }
  strolling.go_to(landing, prizes_left) catch reason { return :cannot_jump(reason) }
  strolling.look_by(bearing)
  :jumped
}

spec fn her(strolling: Stroll) -> Visitor { strolling.viewpoint.visitor }

// She's within a centimeter of it.
spec fn is_at_0_ana(walker: Visitor) -> Bool { walker.slice.fine_ana.abs() < fine }

// She turns to the nearer of 90° and −90°, walks to 0 ana, and turns to 0°.
fn next_move(here: Visitor, seconds: F64) -> Move? {
  (turn, ana) = (here.slice.turn, here.slice.fine_ana / fine)
  goal = if ana == 0 { 0 } else if turn <= half_turn { quarter_turn } else { 3 * quarter_turn }
  if turn != goal {
    most = fastest_turn_degrees * F64(degree) * seconds
    return :turn(no_more_than(angle.shortest_turn(turn, goal), most))
  }

  if ana == 0 { return none }
  :across(
    no_more_than(if turn == quarter_turn { -ana } else { ana }, walking_centimeters * seconds)
  )
}

// Even the shortest frame gets somewhere.
fn no_more_than(amount: Int, most: F64) -> Int {
  amount.sign() * most.round().to_int_clamped(1, amount.abs())
}
