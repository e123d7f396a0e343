// A route is a list of the same moves that the visitor makes by hand.
import ./angle { half_turn }
import ./space { Solid }
import ./visitor { Visitor }

pub type Move = turn(Int) | across(Int) | north(Int) | slant(across: Int, north: Int)

// The limit on a route that a visitor makes, which keeps it quick to verify.
pub const most_moves = 25_000
pub const most_centimeters = 100_000

pub fn Move.walk(across: Int, north: Int) -> Move {
  if north == 0 {
    :across(across)
  } else if across == 0 {
    :north(north)
  } else {
    :slant(across, north)
  }
}

// How far it goes across and north.
pub fn Move.steps(self) -> (Int, Int) {
  match self {
    :turn(_) => (0, 0)
    :across(distance) => (distance, 0)
    :north(distance) => (0, distance)
    :slant(across, north) => (across, north)
  }
}

pub fn Move.centimeters(self) -> Int {
  (across, north) = @steps()
  across.abs() + north.abs()
}

pub fn is_too_long(moves: [Move]) -> Bool {
  moves.size > most_moves or moves.sum(move => move.centimeters()) > most_centimeters
}

// A half turn doesn't count, since it only mirrors the slice.
pub spec fn Move.tilts(self) -> Bool { self is :turn(amount) and amount.floor_mod(half_turn) != 0 }

pub fn after_move(visitor: Visitor, solids: [Solid], move: Move) -> Visitor {
  match move {
    :turn(amount) => visitor.turned(amount)
    :across(distance) => visitor.walked(solids, distance, 0)
    :north(distance) => visitor.walked(solids, 0, distance)
    :slant(across, north) => visitor.walked(solids, across, north)
  }
}

pub spec fn end_of(start: Visitor, solids: [Solid], moves: [Move]) -> Visitor {
  last = moves.last() else return start
  after_move(end_of(start, solids, moves[..moves.size - 1]), solids, last)
}

// No move overflows.
pub spec fn can_be_followed(start: Visitor, solids: [Solid], moves: [Move]) -> Bool {
  last = moves.last() else return true
  earlier = moves[..moves.size - 1]
  can_be_followed(start, solids, earlier)
    and after_move(end_of(start, solids, earlier), solids, last) returns _
}

pub fn follow(start: Visitor, solids: [Solid], moves: [Move]) -> Visitor {
  claim result == end_of(start, solids, moves)
  claim can_be_followed(start, solids, moves)

  var visitor = start
  for move in moves { visitor = after_move(visitor, solids, move) }

  visitor
}
