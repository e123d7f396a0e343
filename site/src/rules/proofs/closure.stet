// The lemmas behind `room_among`.
part of closure

spec fn is_on_grid(span: Span) -> Bool {
  -1000 <= span.low <= span.high <= 1000 and span.low % grid == 0 and span.high % grid == 0
}

// It's a room that the search may try.
spec fn is_sound(room: Ring) -> Bool {
  is_on_grid(room.across)
    and is_on_grid(room.north)
    and room.across.low <= -80
    and room.across.high >= 80
    and room.north.low <= -80
    and room.north.high >= 80
}

spec fn holds(outer: Ring, inner: Ring) -> Bool {
  outer.across.covers(inner.across) and outer.north.covers(inner.north)
}

proof fn square_is_covered_whole(patch: Extent, walls: [Wall]) {
  require is_on_grid(patch.east) and is_on_grid(patch.north) and is_on_grid(patch.ana)
  require patch.east.length() <= grid
    and patch.north.length() <= grid
    and patch.ana.length() <= grid
  claim if is_covered(patch, walls) {
    any wall in walls { covers(wall.extent, patch) }
  }

  middle = point_at(patch.east.middle(), patch.north.middle(), patch.ana.middle())
  prove is_in(middle, patch)
}

spec fn point_at(east: Int, north: Int, ana: Int) -> Point {
  Point { fine_east: east * fine, north, up: 0, fine_ana: ana * fine }
}

// The middle of each side is in a wall, and no wall is near the prize or off the plot.
proof fn leaves_the_prize_room(room: Ring, walls: [Wall]) {
  require is_closed_by(room, walls)
  claim is_in_bounds(room)

  (across, north) = (room.across, room.north)
  prove is_in(point_at(across.low, 0, 0), side(Span(across.low, across.low), north))
  prove is_in(point_at(across.high, 0, 0), side(Span(across.high, across.high), north))
  prove is_in(point_at(0, north.low, 0), side(across, Span(north.low, north.low)))
  prove is_in(point_at(0, north.high, 0), side(across, Span(north.high, north.high)))
}

// Each side of `room` is covered if the same side of `outer` is less than a square beyond it.
spec fn shares_closed_sides(outer: Ring, room: Ring, walls: [Wall]) -> Bool {
  (across, north) = (room.across, room.north)
  (outer.across.low <= across.low - grid
      or is_covered(side(Span(across.low, across.low), north), walls))
    and (outer.across.high >= across.high + grid
      or is_covered(side(Span(across.high, across.high), north), walls))
    and (outer.north.low <= north.low - grid
      or is_covered(side(across, Span(north.low, north.low)), walls))
    and (outer.north.high >= north.high + grid
      or is_covered(side(across, Span(north.high, north.high)), walls))
}

proof fn near_sides_are_covered(outer: Ring, room: Ring, walls: [Wall]) {
  require is_closed_by(outer, walls) and holds(outer, room) and is_sound(room)
  claim shares_closed_sides(outer, room, walls)

  // The same goes for each of the four sides.
  moves_east_or_west(outer.across.low, room.across.low, outer.north, room.north, walls)
  moves_east_or_west(outer.across.high, room.across.high, outer.north, room.north, walls)
  moves_north_or_south(outer.north.low, room.north.low, outer.across, room.across, walls)
  moves_north_or_south(outer.north.high, room.north.high, outer.across, room.across, walls)
}

// A covered side stays covered when it's shortened, and moved to a line of the grid beside it.
proof fn moves_east_or_west(from: Int, to: Int, long: Span, short: Span, walls: [Wall]) {
  require is_covered(side(Span(from, from), long), walls) and long.covers(short) and to % grid == 0
  claim if (from - to).abs() < grid { is_covered(side(Span(to, to), short), walls) }

  prove every point: Point {
    if (from - to).abs() < grid and is_in(point, side(Span(to, to), short)) {
      any wall in walls { is_in(point, wall.extent) }
    }
  } by {
    prove is_in(Point { ..point, fine_east: from * fine }, side(Span(from, from), long))
  }
}

proof fn moves_north_or_south(from: Int, to: Int, long: Span, short: Span, walls: [Wall]) {
  require is_covered(side(long, Span(from, from)), walls) and long.covers(short) and to % grid == 0
  claim if (from - to).abs() < grid { is_covered(side(short, Span(to, to)), walls) }

  prove every point: Point {
    if (from - to).abs() < grid and is_in(point, side(short, Span(to, to))) {
      any wall in walls { is_in(point, wall.extent) }
    }
  } by {
    prove is_in(Point { ..point, north: from }, side(long, Span(from, from)))
  }
}

pub proof fn edge_is_in_a_wall(room: Ring, walls: [Wall], point: Point) {
  spec west = room.across.low * fine
  spec east = room.across.high * fine

  require is_closed_by(room, walls) and is_in(point, side(room.across, room.north))
  require point.fine_east == west
    or point.fine_east == east
    or point.north == room.north.low
    or point.north == room.north.high

  claim any wall in walls { is_in(point, wall.extent) }
}

pub proof fn walls_reach_every_side(room: Ring, walls: [Wall]) {
  require is_closed_by(room, walls)
  claim any wall in walls {
    wall.extent.east.low <= room.across.low and wall.extent.north.low <= room.north.low
  }

  claim any wall in walls {
    wall.extent.east.high >= room.across.high and wall.extent.north.high >= room.north.high
  }

  edge_is_in_a_wall(room, walls, point_at(room.across.low, room.north.low, 0))
  edge_is_in_a_wall(room, walls, point_at(room.across.high, room.north.high, 0))
}
