// The route that she has taken from the doorstep, while she tries to seal her courtyard.
import ../park/courtyard { doorstep }
import ../rules/angle { full_turn }
import ../rules/route { Move }
import ../rules/space { Solid }
import ../rules/visitor { Visitor }

// Shorter frames are run together, so that two minutes fit the limit however fast her screen is.
pub const least_frame_ms = 10.0

// Slanted walks are joined only up to this, so that the route cuts no corner that she didn't.
const longest_joined_slant = 40

pub type Attempt {
  pub readonly route: List<Move> = [],

  // Where she was before the route's last move, and after it.
  before: Visitor = doorstep,
  after: Visitor = doorstep,
}

pub fn Attempt.new() -> Attempt { Attempt {} }

pub fn Attempt.has_room_for(self, move: Move) -> Bool {
  walked = @route.sum(made => made.centimeters())
  @route.size < route.most_moves and walked + move.centimeters() <= route.most_centimeters
}

// Notes a move that has taken her to `end`. To keep a link short, it's joined to the last one if
// the two as one would take her to the same place.
pub fn Attempt.add(edit self, move: Move, end: Visitor, solids: [Solid]) {
  claim if (old self).has_room_for(move) { not route.is_too_long(@route) }

  if end == @after { return }
  if @route.last() is some(last)
      and joined(last, move) is some(both)
      and route.after_move(@before, solids, both) == end {
    @route[@route.size - 1] = both
  } else {
    @route.push(move)
    @before = @after
  }

  @after = end
}

fn joined(first: Move, second: Move) -> Move? {
  match (first, second) {
    (:turn(a), :turn(b)) => return :turn((a + b) % full_turn)
    (:turn(_), _) | (_, :turn(_)) => return none
    else => {}
  }

  both = Move.walk(first.steps().0 + second.steps().0, first.steps().1 + second.steps().1)
  turns_back = both.centimeters() < first.centimeters() + second.centimeters()
  is_too_long =
    both is :slant(across, north) and max(across.abs(), north.abs()) > longest_joined_slant
  if turns_back or is_too_long { none } else { both }
}
