// A route is a list of the same moves that the visitor makes by hand.
import ./angle { half_turn }
import ./space { Solid }
import ./visitor { Visitor }

pub type Move = turn(Int) | across(Int) | north(Int)

// A half turn doesn't count, since it only mirrors the slice.
pub spec fn Move.tilts(self) -> Bool { self is :turn(amount) and amount.floor_mod(half_turn) != 0 }

pub fn after_move(visitor: Visitor, solids: [Solid], move: Move) -> Visitor {
  match move {
    :turn(amount) => visitor.turned(amount)
    :across(distance) => visitor.walked(solids, distance, 0)
    :north(distance) => visitor.walked(solids, 0, distance)
  }
}

pub spec fn end_of(start: Visitor, solids: [Solid], moves: [Move]) -> Visitor {
  last = moves.last() else return start
  after_move(end_of(start, solids, moves[..moves.size - 1]), solids, last)
}

// No move overflows.
pub spec fn can_be_followed(start: Visitor, solids: [Solid], moves: [Move]) -> Bool {
  last = moves.last() else return true
  earlier = moves[..moves.size - 1]
  can_be_followed(start, solids, earlier)
    and after_move(end_of(start, solids, earlier), solids, last) returns _
}

pub fn follow(start: Visitor, solids: [Solid], moves: [Move]) -> Visitor {
  claim result == end_of(start, solids, moves)
  claim can_be_followed(start, solids, moves)

  var visitor = start
  for move in moves { visitor = after_move(visitor, solids, move) }

  visitor
}
