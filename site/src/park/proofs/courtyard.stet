// Why closed walls keep her from a built courtyard's prize in a flat slice.
part of courtyard

import ../../rules/space { Point }

pub proof fn walls_guard_its_prize(built: Courtyard, prize: Prize) {
  require built.prize() == prize
  claim prize.is_guarded_by(built.solids)

  prove every inside: Visitor, outside: Visitor {
    if prize.is_way_out(inside, outside) {
      inside.is_in_any(built.solids) or outside.is_in_any(built.solids)
    }
  } by {
    way_out_is_walled(built, prize, inside, outside)
  }
}

// The step touches or crosses a side of the room. A wall is there, and it's thicker than a step.
proof fn way_out_is_walled(built: Courtyard, prize: Prize, inside: Visitor, outside: Visitor) {
  require built.prize() == prize and prize.is_way_out(inside, outside)
  claim inside.is_in_any(built.solids) or outside.is_in_any(built.solids)

  if built.seal is some(seal) {
    (west, east) = (seal.ring.across.low * fine, seal.ring.across.high * fine)
    fine_east = max(west, min(outside.slice.fine_east, east))
    crossing = Point { ..on_plot(inside), fine_east }
    closure.edge_is_in_a_wall(seal.ring, built.design.walls, crossing)
  }
}

// Her feet, measured from the middle of the plot.
spec fn on_plot(walker: Visitor) -> Point {
  Point {
    fine_east: walker.slice.fine_east - building_plot.east * fine,
    north: walker.north - building_plot.north,
    up: 0,
    fine_ana: walker.slice.fine_ana,
  }
}
