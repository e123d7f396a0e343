// Whether a design's walls, singly or together, close a room around the middle of the plot.
import ./angle { fine }
import ./design { Extent, Wall, grid, plot_reach, prize_room }
import ./space { Point, Span }
import ./walking { Ring }

part proofs/closure

// The sides have to be unbroken this far toward ana and kata.
const depth = Span(-50, 50)

// This is what it means to be closed. The rectangle is around the middle, and every point of its
// four sides is in a wall.
pub spec fn is_closed_by(room: Ring, walls: [Wall]) -> Bool {
  room.across.low < 0 < room.across.high
    and room.north.low < 0 < room.north.high
    and is_covered(side(Span(room.across.low, room.across.low), room.north), walls)
    and is_covered(side(Span(room.across.high, room.across.high), room.north), walls)
    and is_covered(side(room.across, Span(room.north.low, room.north.low)), walls)
    and is_covered(side(room.across, Span(room.north.high, room.north.high)), walls)
}

fn side(east: Span, north: Span) -> Extent { Extent { east, north, ana: depth } }

pub spec fn is_covered(patch: Extent, walls: [Wall]) -> Bool {
  every point: Point {
    if is_in(point, patch) {
      any wall in walls { is_in(point, wall.extent) }
    }
  }
}

pub spec fn is_in(point: Point, extent: Extent) -> Bool {
  extent.east.low * fine <= point.fine_east <= extent.east.high * fine
    and extent.north.low <= point.north <= extent.north.high
    and extent.ana.low * fine <= point.fine_ana <= extent.ana.high * fine
}

// It leaves the prize its room, and stays on the plot.
pub spec fn is_in_bounds(room: Ring) -> Bool {
  -500 <= room.across.low <= -80
    and 80 <= room.across.high <= 500
    and -500 <= room.north.low <= -80
    and 80 <= room.north.high <= 500
}

// Finds the smallest closed room. A side that has a gap would still have it in any larger room, so
// that side has to move out.
pub fn room_among(walls: [Wall]) -> Ring? {
  claim (result is none) == every room: Ring { not is_closed_by(room, walls) }
  claim if result is some(room) { is_closed_by(room, walls) and is_in_bounds(room) }
  claim every other: Ring {
    if result is some(room) and is_closed_by(other, walls) { holds(other, room) }
  }

  prove every other: Ring {
    if is_closed_by(other, walls) { is_in_bounds(other) }
  } by {
    leaves_the_prize_room(other, walls)
  }

  (least, plot) = (Span.around(0, prize_room), Span.around(0, plot_reach))
  var room = Ring { across: least, north: least }
  while plot.covers(room.across) and plot.covers(room.north) {
    // The search never passes a closed room by.
    invariant every other: Ring {
      if is_closed_by(other, walls) { holds(other, room) }
    }

    prove every other: Ring {
      if is_closed_by(other, walls) and holds(other, room) {
        shares_closed_sides(other, room, walls)
      }
    } by {
      near_sides_are_covered(other, room, walls)
    }

    (across, north) = (room.across, room.north)
    if has_gap(side(Span(across.low, across.low), north), walls) {
      room.across.low -= grid
    } else if has_gap(side(Span(across.high, across.high), north), walls) {
      room.across.high += grid
    } else if has_gap(side(across, Span(north.low, north.low)), walls) {
      room.north.low -= grid
    } else if has_gap(side(across, Span(north.high, north.high)), walls) {
      room.north.high += grid
    } else {
      return room
    }
  }

  none
}

// Walls begin and end on the grid, so if no one wall covers a square of it, none has its middle.
fn has_gap(patch: Extent, walls: [Wall]) -> Bool {
  proved require is_on_grid(patch.east) and is_on_grid(patch.north) and is_on_grid(patch.ana)
  claim result == not is_covered(patch, walls)
  decreases patch.east.length() + patch.north.length() + patch.ana.length()

  if walls.any(wall => covers(wall.extent, patch)) { return false }
  if halves(patch.east) is some((first, second)) {
    return has_gap(Extent { ..patch, east: first }, walls)
      or has_gap(Extent { ..patch, east: second }, walls)
  }

  if halves(patch.north) is some((first, second)) {
    return has_gap(Extent { ..patch, north: first }, walls)
      or has_gap(Extent { ..patch, north: second }, walls)
  }

  if halves(patch.ana) is some((first, second)) {
    return has_gap(Extent { ..patch, ana: first }, walls)
      or has_gap(Extent { ..patch, ana: second }, walls)
  }

  proof square_is_covered_whole(patch, walls)
  true
}

fn covers(outer: Extent, inner: Extent) -> Bool {
  outer.east.covers(inner.east) and outer.north.covers(inner.north) and outer.ana.covers(inner.ana)
}

// Cuts a span on the grid, unless it's only one square long.
fn halves(span: Span) -> (Span, Span)? {
  claim if result is some((first, second)) {
    span.low < first.high < span.high and second.low == first.high
  }

  if span.length() < 2 * grid { return none }
  cut = span.low + span.length() / (2 * grid) * grid
  (Span(span.low, cut), Span(cut, span.high))
}
