// A courtyard that a visitor has built, standing on its plot in the park.
import ../rules/angle { fine }
import ../rules/closure
import ../rules/design { Design, Edit, Extent, Wall }
import ../rules/route { Move }
import ../rules/space { Area, Hyperball, Hyperbox, Solid, Span }
import ../rules/visitor { Visitor }
import ../rules/walking { Ring }
import ../rules/world { Prize }
import ./color { Color, ana_rose, kata_blue }
import ./courts { Court }
import ./exhibit { Part }
import ./grounds { building_plot }
import ./park

part proofs/courtyard

pub const doorstep = building_plot.doorstep()
pub const jewel = courts.jewel_on(building_plot)

// `ring` is the rectangle that its walls close, and like them it's measured from the middle of the
// plot. `route` starts at the doorstep.
pub data Seal { ring: Ring, route: List<Move> }

pub type Refusal = not_closed | too_long | not_reached

// `solids` are all that there are in the park while it stands. A draft has no seal.
pub type Courtyard {
  pub readonly design: Design,
  pub readonly solids: List<Solid>,
  pub readonly seal: Seal? = none,
}
  claim @solids == park.verified.solids + @design.walls.map(solid_of)

  // It's sealed only if the walls that stand now are closed, and the route gets in past them.
  claim if @seal is some(seal) {
    closure.is_closed_by(seal.ring, @design.walls)
      and closure.is_in_bounds(seal.ring)
      and route.can_be_followed(doorstep, @solids, seal.route)
      and route.end_of(doorstep, @solids, seal.route).touches(:ball(jewel))
  }

pub fn Courtyard.new(take plans: Design) -> Courtyard {
  claim result.design == old plans and result.seal is none

  Courtyard { solids: park.verified.solids + plans.walls.map(solid_of), design: plans }
}

pub fn solid_of(wall: Wall) -> Solid {
  :box(Hyperbox {
    east: wall.extent.east.shifted(building_plot.east),
    north: wall.extent.north.shifted(building_plot.north),
    up: courts.height,
    ana: wall.extent.ana,
  })
}

// Any change to the walls makes it a draft, and a new name doesn't.
pub fn Courtyard.redesigned(self, take plans: Design) -> Courtyard {
  claim result.design == old plans
  claim result.seal == if result.design.walls == @design.walls { @seal } else { none }

  if plans.walls == @design.walls { Courtyard { ..self, design: plans } } else { Courtyard(plans) }
}

pub fn Courtyard.is_closed(self) -> Bool {
  claim result == any room: Ring { closure.is_closed_by(room, @design.walls) }

  closure.room_among(@design.walls) is not none
}

// This is the only way for a built courtyard to get a prize. It walks the route first, and keeps as
// much as it takes to get there.
pub fn Courtyard.sealed_by(self, moves: [Move]) -> Courtyard {
  claim if succeeds { result.design == @design and result.seal is not none }

  ring = closure.room_among(@design.walls) else fail Refusal.not_closed
  if route.is_too_long(moves) { fail Refusal.too_long }

  var walker = doorstep
  for index, move in moves {
    invariant walker == route.end_of(doorstep, @solids, moves[..index])
    invariant route.can_be_followed(doorstep, @solids, moves[..index])

    next = route.after_move(walker, @solids, move)

    // Only a step takes a prize.
    if move is not :turn(_) and next != walker and next.touches(:ball(jewel)) {
      return Courtyard { ..self, seal: Seal { ring, route: moves[..index + 1] } }
    }

    walker = next
  }

  fail Refusal.not_reached
}

pub fn Courtyard.prize(self) -> Prize? {
  claim (result is none) == (@seal is none)

  // Jumps go by all of its walls, wherever the room is among them.
  claim every walker: Visitor {
    if result is some(prize) {
      prize.footprint_bars(walker)
        == (walker.slice.is_flat()
          and walker.slice.fine_ana.abs() <= 50 * fine
          and @takes_up(walker))
    }
  }

  seal = try @seal
  room = building_plot.area(seal.ring.across, seal.ring.north)
  proof closure.walls_reach_every_side(seal.ring, @design.walls)
  footprint = footprint_of(@design.walls)

  // So every sealed courtyard makes a Prize.
  prove footprint.covers(room)
  Prize { jewel, room, footprint, route: seal.route }
}

fn footprint_of(walls: [Wall]) -> Area {
  proved require not walls.is_empty()

  building_plot.area(
    space.span_over(walls.map(wall => wall.extent.east)),
    space.span_over(walls.map(wall => wall.extent.north)),
  )
}

// She's in the smallest rectangle, in east and north, that holds all of its walls. That is, each of
// the four ways, some wall reaches at least as far as she does.
pub spec fn Courtyard.takes_up(self, walker: Visitor) -> Bool {
  spec feet = on_plot(walker)
  (any wall in @design.walls { wall.extent.east.low * fine <= feet.fine_east })
    and (any wall in @design.walls { wall.extent.east.high * fine >= feet.fine_east })
    and (any wall in @design.walls { wall.extent.north.low <= feet.north })
    and (any wall in @design.walls { wall.extent.north.high >= feet.north })
}

// Every way to its prize uses the fourth direction, and so the route that sealed it does.
pub proof fn no_prize_without_a_turn(built: Courtyard, prize: Prize, moves: [Move]) {
  require built.prize() == prize and not doorstep.is_in_any(built.solids)
  require every move in moves { not move.tilts() }
  require route.can_be_followed(doorstep, built.solids, moves)
  claim not route.end_of(doorstep, built.solids, moves).touches(:ball(jewel))

  walls_guard_its_prize(built, prize)
  world.flat_route_stays_out(prize, doorstep, built.solids, moves)
  world.is_out_of_reach(prize, built.solids, route.end_of(doorstep, built.solids, moves))
}

// They belong to no exhibit, and so aren't sketched.
pub fn Courtyard.parts(self) -> List<Part> {
  // With the park's own parts, these are what's drawn, and they're just the solids that stop her.
  claim park.verified.solids + result.map(part => part.solid) == @solids

  @design.walls.map(wall => Part { solid: solid_of(wall), color: color_of(wall.extent) })
}

// As in the five courtyards, a wall that faces ana or kata has that side's color.
pub fn color_of(extent: Extent) -> Color {
  if extent.ana.length() >= min(extent.east.length(), extent.north.length()) {
    return Color(0xf3dcb4)
  }

  if extent.ana.middle() >= 0 { ana_rose } else { kata_blue }
}

pub fn copy_of(court: Court) -> Edit {
  plot = court.exhibit.plot
  :start_from(court.exhibit.solids().map(solid => {
    box = solid.bounds()
    Extent {
      east: box.east.shifted(-plot.east),
      north: box.north.shifted(-plot.north),
      ana: box.ana,
    }
  }))
}

// She's within the plot's five meters in all three directions.
pub fn has_on_plot(walker: Visitor) -> Bool {
  Span.around(building_plot.east, design.plot_reach).in_fine_units().has(walker.slice.fine_east)
    and Span.around(building_plot.north, design.plot_reach).has(walker.north)
    and Span.around(0, design.plot_reach).in_fine_units().has(walker.slice.fine_ana)
}
