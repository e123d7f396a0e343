// The guide to a built courtyard, who leads the visitor along the very route that sealed it.
import ../rules/angle { degree }
import ../rules/route { Move }
import ./stroll { Stroll, fastest_turn_degrees, walking_centimeters }

// The next move is the last in `left`. `seconds` is the time that's yet to be spent on moves.
pub type Retrace { left: List<Move>, seconds: F64 = 0.0 }

// She has to be standing on the doorstep.
pub fn Retrace.new(moves: [Move]) -> Retrace { Retrace { left: moves.reversed() } }

// Leads her for one frame. Returns false once it's over.
pub fn Retrace.advance(edit self, edit strolling: Stroll, seconds: F64) -> Bool {
  @seconds += seconds
  while @seconds > 0.0 and @left.pop() is some(whole) {
    if seconds_for(whole) > @seconds {
      (part, rest) = split(whole, @seconds / seconds_for(whole))
      if part != whole and is_the_same_in_two(whole, part, rest, strolling) {
        @make(part, edit strolling)
        @left.push(rest)
        break
      }
    }

    @make(whole, edit strolling)
  }

  not @left.is_empty()
}

fn Retrace.make(edit self, move: Move, edit strolling: Stroll) {
  strolling.make(move)
  @seconds -= seconds_for(move)
}

fn seconds_for(move: Move) -> F64 {
  if move is :turn(amount) {
    return F64(amount.abs()) / F64(degree) / fastest_turn_degrees
  }

  (across, north) = move.steps()
  F64(across).hypot(F64(north)) / walking_centimeters
}

fn split(move: Move, share: F64) -> (Move, Move) {
  if move is :turn(amount) {
    return (:turn(share_of(amount, share)), :turn(amount - share_of(amount, share)))
  }

  (across, north) = move.steps()
  (first_across, first_north) = (share_of(across, share), share_of(north, share))
  (Move.walk(first_across, first_north), Move.walk(across - first_across, north - first_north))
}

// It's rounded up, so that even the shortest frame gets somewhere.
fn share_of(amount: Int, share: F64) -> Int {
  amount.sign() * (F64(amount.abs()) * share).ceil().to_int_clamped()
}

// Splitting a slanted walk shifts its steps a little, which can matter at a corner.
fn is_the_same_in_two(whole: Move, part: Move, rest: Move, strolling: Stroll) -> Bool {
  (here, solids) = (strolling.viewpoint.visitor, strolling.built.solids)
  whole is not :slant(_, _)
    or route.follow(here, solids, [part, rest]) == route.after_move(here, solids, whole)
}
