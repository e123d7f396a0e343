// The solids of a park, and the prizes that are sealed among them.
import ./route { Move }
import ./section { Section }
import ./space { Hyperball, Solid, Span }
import ./visitor { at_gate }
import ./walking { Footing, Ring }

// `room` runs through the middle of its walls in the home slice, and `route` starts at the gate.
pub data Prize { jewel: Hyperball, room: Ring, route: List<Move> }

pub type Refusal = not_sealed | not_reached

// The solids never change, so a route that has been verified can't be blocked afterward.
pub type World { pub readonly solids: List<Solid>, pub readonly prizes: List<Prize> }
  claim every prize in @prizes {
    prize.is_sealed_by(@solids) and prize.is_reached_among(@solids)
  }

pub fn World.new(take solids: List<Solid>) -> World { World { solids, prizes: [] } }

// This is the only way for a prize to get into a world. It walks the whole route first.
pub fn World.seal(edit self, take prize: Prize) {
  claim @solids == old @solids
  claim if fails { @prizes == old @prizes } else { @prizes == old @prizes + [prize] }

  if not prize.is_apart_from_gate() or not has_four_walls(prize.room, @solids) {
    fail Refusal.not_sealed
  }

  if not route.follow(at_gate, @solids, prize.route).touches(:ball(prize.jewel)) {
    fail Refusal.not_reached
  }

  @prizes.push(prize)
}

spec fn Prize.is_sealed_by(self, solids: [Solid]) -> Bool {
  @is_apart_from_gate() and @room.is_walled_by(at_gate.slice.sections(solids))
}

spec fn Prize.is_reached_among(self, solids: [Solid]) -> Bool {
  route.end_of(at_gate, solids, @route).touches(:ball(@jewel))
}

// The jewel is centered in the home slice, too deep in its room to be touched from outside it, and
// the gate is outside.
fn Prize.is_apart_from_gate(self) -> Bool {
  reach = @jewel.radius + walking.elbow_room
  @jewel.ana == 0
    and @room.across.covers(Span.around(@jewel.east, reach))
    and @room.north.covers(Span.around(@jewel.north, reach))
    and not @room.has(at_gate.footing())
}

fn has_four_walls(room: Ring, solids: [Solid]) -> Bool {
  claim if result { room.is_walled_by(at_gate.slice.sections(solids)) }

  sections = at_gate.slice.sections(solids)
  (across, north) = (room.across, room.north)
  is_in_a_wall(Ring { across, north: Span(north.low, north.low) }, sections)
    and is_in_a_wall(Ring { across, north: Span(north.high, north.high) }, sections)
    and is_in_a_wall(Ring { across: Span(across.low, across.low), north }, sections)
    and is_in_a_wall(Ring { across: Span(across.high, across.high), north }, sections)
}

fn is_in_a_wall(side: Ring, sections: [Section]) -> Bool {
  claim every footing: Footing {
    if result and side.has(footing) { not footing.is_clear_of(sections, 0) }
  }

  for across in side.across.low..=side.across.high {
    for north in side.north.low..=side.north.high {
      footing = Footing { across, north }
      if not sections.any(found => footing.touches(found, reach: 0)) { return false }
    }
  }

  true
}
