// The solids of a park, and the prizes that are sealed among them.
import ./angle { fine }
import ./route { Move }
import ./section { Spot }
import ./space { Area, Hyperball, Hyperbox, Solid, Span }
import ./visitor { Visitor, at_gate }
import ./walking { Footing, Ring }

part proofs/world

// A prize has two rectangles. Its `room` has walls all along its edges, and they stop a walk. Its
// `footprint` is the smallest that holds all of its courtyard's walls, and that stops a jump.
// `route` starts at the gate, or for a built courtyard at its doorstep.
pub data Prize { jewel: Hyperball, room: Area, footprint: Area, route: List<Move> }
  where -farthest <= room.east.low and room.east.high <= farthest and footprint.covers(room)

// This only keeps a room's place from overflowing when it's measured in fine units.
const farthest = 1_000_000_000_000

pub type Refusal = not_sealed | not_reached

// The solids never change, so a route that has been verified can't be blocked afterward.
pub type World { pub readonly solids: List<Solid>, pub readonly prizes: List<Prize> }
  claim every prize in @prizes {
    prize.is_sealed_by(@solids) and prize.is_reached_among(@solids)
  }

pub fn World.new(take solids: List<Solid>) -> World { World { solids, prizes: [] } }

// This is the only way for a prize to get into a world. It walks the whole route first.
pub fn World.seal(edit self, take prize: Prize) {
  claim @solids == old @solids
  claim if fails { @prizes == old @prizes } else { @prizes == old @prizes + [prize] }

  if not prize.is_apart_from_gate()
      or not at_gate.can_stand_among(@solids)
      or not prize.has_four_walls(@solids) {
    fail Refusal.not_sealed
  }

  if not route.follow(at_gate, @solids, prize.route).touches(:ball(prize.jewel)) {
    fail Refusal.not_reached
  }

  @prizes.push(prize)
}

spec fn Prize.is_sealed_by(self, solids: [Solid]) -> Bool {
  @is_apart_from_gate() and not at_gate.is_in_any(solids) and @is_walled_by(solids)
}

// There's nowhere to stand on the room's edge, for as far toward ana and kata as the jewel reaches.
spec fn Prize.is_walled_by(self, solids: [Solid]) -> Bool {
  spec walls = Ring { across: @room.east, north: @room.north }
  every walker: Visitor {
    if @is_level_with(walker) and walls.has_on_edge(walker.home_footing()) {
      walker.is_in_any(solids)
    }
  }
}

// Nobody who's outside the room in a flat slice can step in, or touch the jewel from there.
pub spec fn Prize.is_guarded_by(self, solids: [Solid]) -> Bool {
  @is_deep_in_room() and every inside: Visitor {
    every outside: Visitor {
      if @is_way_out(inside, outside) { inside.is_in_any(solids) or outside.is_in_any(solids) }
    }
  }
}

// One step east, west, north or south leads from the one, in the room, to the other, outside it.
pub spec fn Prize.is_way_out(self, inside: Visitor, outside: Visitor) -> Bool {
  east = (inside.slice.fine_east - outside.slice.fine_east).abs()
  north = (inside.north - outside.north).abs()
  @is_level_with(inside)
    and inside.slice.fine_ana == outside.slice.fine_ana
    and ((east == fine and north == 0) or (east == 0 and north == 1))
    and inside.is_within(@room)
    and not outside.is_within(@room)
}

spec fn Prize.is_level_with(self, walker: Visitor) -> Bool {
  (@jewel.ana - @jewel.radius) * fine
    <= walker.slice.fine_ana
    <= (@jewel.ana + @jewel.radius) * fine
}

// Her slice is flat, and either misses the jewel or has the room's walls between them.
pub spec fn Prize.room_shuts_out(self, walker: Visitor) -> Bool {
  walker.slice.is_flat() and not (@is_level_with(walker) and walker.is_within(@room))
}

// No jump may land here, since it's in the footprint, in a flat slice that cuts the jewel.
pub fn Prize.footprint_bars(self, place: Visitor) -> Bool {
  claim if place.slice.is_flat() and not result { @room_shuts_out(place) }

  place.slice.is_flat()
    and Span.around(@jewel.ana, @jewel.radius).in_fine_units().has(place.slice.fine_ana)
    and @footprint.east.in_fine_units().has(place.slice.fine_east)
    and @footprint.north.has(place.north)
}

spec fn Prize.is_reached_among(self, solids: [Solid]) -> Bool {
  route.end_of(at_gate, solids, @route).touches(:ball(@jewel))
}

// The room as it lies in the gate's slice, where across is east.
fn Prize.ring(self) -> Ring { Ring { across: @room.east, north: @room.north } }

fn Prize.is_apart_from_gate(self) -> Bool {
  @is_deep_in_room() and not @ring().has(at_gate.footing())
}

// The jewel is centered in the home slice, too deep in its room to be touched from outside it.
fn Prize.is_deep_in_room(self) -> Bool {
  reach = @jewel.radius + walking.elbow_room
  @jewel.ana == 0
    and @jewel.radius >= 0
    and @room.east.covers(Span.around(@jewel.east, reach))
    and @room.north.covers(Span.around(@jewel.north, reach))
}

fn Prize.has_four_walls(self, solids: [Solid]) -> Bool {
  claim if result { @is_walled_by(solids) }

  Ring { across, north } = @ring()
  @is_in_a_wall(Ring { across, north: Span(north.low, north.low) }, solids)
    and @is_in_a_wall(Ring { across, north: Span(north.high, north.high) }, solids)
    and @is_in_a_wall(Ring { across: Span(across.low, across.low), north }, solids)
    and @is_in_a_wall(Ring { across: Span(across.high, across.high), north }, solids)
}

fn Prize.is_in_a_wall(self, side: Ring, solids: [Solid]) -> Bool {
  claim every walker: Visitor {
    if result and @is_level_with(walker) and side.has(walker.home_footing()) {
      walker.is_in_any(solids)
    }
  }

  ana = Span.around(@jewel.ana, @jewel.radius)
  for east in side.across.low..=side.across.high {
    for north in side.north.low..=side.north.high {
      ground = Hyperbox {
        east: Span(east, east + 1),
        north: Span(north, north),
        up: Span(0, 0),
        ana,
      }

      if not solids.any(solid => solid is :box(wall) and wall.covers(ground)) { return false }
    }
  }

  true
}

// Every way to a prize uses the fourth direction.
pub proof fn no_prize_without_a_turn(park: World, prize: Prize, moves: [Move]) {
  require park.prizes.has(prize)
  require every move in moves { not move.tilts() }
  require route.can_be_followed(at_gate, park.solids, moves)
  claim not route.end_of(at_gate, park.solids, moves).touches(:ball(prize.jewel))

  walls_guard(park, prize, park.solids)
  flat_route_stays_out(prize, at_gate, park.solids, moves)
  is_out_of_reach(prize, park.solids, route.end_of(at_gate, park.solids, moves))
}
