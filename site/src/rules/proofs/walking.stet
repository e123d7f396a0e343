// Why a walk needs only the sections that are near it.
part of walking

// Where she ends from (x, y), with this much of a walk still to go.
spec fn end_of_steps(
  sections: [Section],
  x: Int,
  y: Int,
  across: Int,
  north: Int,
  across_left: Int,
  north_left: Int,
) -> (Int, Int) {
  decreases across_left.abs() + north_left.abs()

  if across_left == 0 and north_left == 0 { return (x, y) }
  (right, ahead) = next_step(across, north, across_left, north_left)
  (next_x, next_y) = after_step(sections, x, y, right, ahead)
  end_of_steps(sections, next_x, next_y, across, north, across_left - right, north_left - ahead)
}

spec fn next_step(across: Int, north: Int, across_left: Int, north_left: Int) -> (Int, Int) {
  if across_left != 0 and (across_left * north).abs() >= (north_left * across).abs() {
    (across_left.sign(), 0)
  } else {
    (0, north_left.sign())
  }
}

spec fn after_step(sections: [Section], x: Int, y: Int, right: Int, ahead: Int) -> (Int, Int) {
  is_refused = any reach in 0..=elbow_room {
    has_room(sections, x, y, reach) and not has_room(sections, x + right, y + ahead, reach)
  }

  if is_refused { (x, y) } else { (x + right, y + ahead) }
}

spec fn has_room(sections: [Section], x: Int, y: Int, reach: Int) -> Bool {
  every spot: Spot {
    if x - reach <= spot.across <= x + reach
        and y - reach <= spot.north <= y + reach
        and 0 <= spot.up <= body_height {
      not any section in sections { section.has(spot) }
    }
  }
}

proof fn step_is_as_specified(from: Footing, next: Footing, sections: [Section]) {
  spec end = if from.loses_room_at(next, sections) { from } else { next }
  spec right = next.across - from.across
  spec ahead = next.north - from.north
  claim after_step(sections, from.across, from.north, right, ahead) == (end.across, end.north)
}

// It could come within her elbow room on this walk.
pub spec fn Footing.may_touch(self, spot: Spot, across: Int, north: Int) -> Bool {
  (spot.across - @across).abs() <= across.abs() + elbow_room
    and (spot.north - @north).abs() <= north.abs() + elbow_room
    and 0 <= spot.up <= body_height
}

spec fn Footing.finds_alike(
  self,
  some_of: [Section],
  all: [Section],
  across: Int,
  north: Int,
) -> Bool {
  every spot: Spot {
    if @may_touch(spot, across, north) {
      (any found in some_of { found.has(spot) }) == (any found in all { found.has(spot) })
    }
  }
}

pub proof fn far_sections_make_no_difference(
  start: Footing,
  near: [Section],
  all: [Section],
  across: Int,
  north: Int,
) {
  require start.finds_alike(near, all, across, north)
  claim start.walk(near, across, north) == start.walk(all, across, north)

  steps_are_alike(start, near, all, start.across, start.north, across, north, across, north)
}

proof fn steps_are_alike(
  start: Footing,
  near: [Section],
  all: [Section],
  x: Int,
  y: Int,
  across: Int,
  north: Int,
  across_left: Int,
  north_left: Int,
) {
  require start.finds_alike(near, all, across, north)
  require (x - start.across).abs() + across_left.abs() <= across.abs()
  require (y - start.north).abs() + north_left.abs() <= north.abs()
  claim end_of_steps(near, x, y, across, north, across_left, north_left)
    == end_of_steps(all, x, y, across, north, across_left, north_left)
  decreases across_left.abs() + north_left.abs()

  if across_left != 0 or north_left != 0 {
    (right, ahead) = next_step(across, north, across_left, north_left)
    prove every reach in 0..=elbow_room {
      has_room(near, x, y, reach) == has_room(all, x, y, reach)
    }

    prove every reach in 0..=elbow_room {
      has_room(near, x + right, y + ahead, reach) == has_room(all, x + right, y + ahead, reach)
    }

    (next_x, next_y) = after_step(all, x, y, right, ahead)
    (more_across, more_north) = (across_left - right, north_left - ahead)
    steps_are_alike(start, near, all, next_x, next_y, across, north, more_across, more_north)
  }
}
