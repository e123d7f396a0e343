// Walking within one slice. This file knows only the slice's sections, and nothing of the solids
// that they were cut from, so nothing outside the slice can get in her way.
import ./section { Block, Section, Spot }
import ./space { Span }

part proofs/walking

pub const body_height = 140

// How far she keeps from things, on each side.
pub const elbow_room = 25

// Where she stands in a slice.
pub data Footing { across: Int, north: Int }

// The upright column of her height that reaches this far to each side. With no reach, it's her
// spine.
pub fn Footing.column(self, reach: Int) -> Block {
  claim every spot: Spot { result.has(spot) == @is_near(spot, reach) }

  Block {
    across: Span.around(@across, reach),
    north: Span.around(@north, reach),
    up: Span(0, body_height),
  }
}

pub spec fn Footing.is_near(self, spot: Spot, reach: Int) -> Bool {
  @across - reach <= spot.across <= @across + reach
    and @north - reach <= spot.north <= @north + reach
    and 0 <= spot.up <= body_height
}

pub spec fn Footing.is_within(self, reach: Int, section: Section) -> Bool {
  any spot: Spot { @is_near(spot, reach) and section.has(spot) }
}

pub spec fn Footing.is_clear_of(self, sections: [Section], reach: Int) -> Bool {
  every section in sections { not @is_within(reach, section) }
}

// Something is within her elbow room at `next`, and is nearer than anything is here. This depends
// on the shape that the sections make together, and not on how it's divided among them.
spec fn Footing.loses_room_at(self, next: Footing, sections: [Section]) -> Bool {
  any reach in 0..=elbow_room {
    @is_clear_of(sections, reach) and not next.is_clear_of(sections, reach)
  }
}

pub fn Footing.touches(self, section: Section, reach: Int = elbow_room) -> Bool {
  claim result == @is_within(reach, section)

  section.touches(@column(reach))
}

fn Footing.fits_among(self, sections: [Section], reach: Int) -> Bool {
  claim result == @is_clear_of(sections, reach)

  body = @column(reach)
  not sections.any(section => section.touches(body))
}

// A step is refused if it would bring her body against a section. A turn of the slice can leave one
// already at her elbow, and then she keeps whatever room she has.
fn Footing.step_to(self, next: Footing, sections: [Section]) -> Footing {
  claim result == if @loses_room_at(next, sections) { self } else { next }
  claim if next.is_clear_of(sections, elbow_room) { result == next }
  claim every reach in 0..=elbow_room {
    if @is_clear_of(sections, reach) { result.is_clear_of(sections, reach) }
  }

  if next.fits_among(sections, elbow_room) { return next }

  // This finds the most room that she has here, which is -1 if she has none.
  var room = -1, too_much = elbow_room + 1
  while room + 1 < too_much {
    invariant every less in 0..=room { @is_clear_of(sections, less) }
    invariant every more in too_much..=elbow_room { not @is_clear_of(sections, more) }

    reach = (room + too_much) / 2
    if @fits_among(sections, reach) { room = reach } else { too_much = reach }
  }

  if room < 0 or next.fits_among(sections, room) { next } else { self }
}

// Walks in a straight line, a centimeter at a time so that no wall is thin enough to be jumped.
// Dropping just the steps that are stopped makes her slide along whatever she meets.
pub fn Footing.walk(self, sections: [Section], across: Int, north: Int) -> Footing {
  // Only a section can hold her back.
  spec is_open = @has_open_ground(sections, across, north)
  claim if is_open {
    result.across == @across + across and result.north == @north + north
  }

  // She never goes backward or too far, and a straight walk ends early only at a section.
  claim min(across, 0) <= result.across - @across <= max(across, 0)
  claim min(north, 0) <= result.north - @north <= max(north, 0)
  claim if (across == 0 or north == 0)
      and (result.across != @across + across or result.north != @north + north) {
    result.faces_any(sections, across, north)
  }

  // She slides: she falls short across only if something stopped a step across, and likewise north.
  claim result.across == @across + across or @is_stopped_before(result, sections, across, 0)
  claim result.north == @north + north or @is_stopped_before(result, sections, 0, north)

  // She doesn't end up in a section, and doesn't pass through a ring of them on the way.
  claim every reach in 0..=elbow_room {
    if @is_clear_of(sections, reach) { result.is_clear_of(sections, reach) }
  }

  claim every ring: Ring {
    if @is_clear_of(sections, 0) and @is_fenced_by(ring, sections, across, north) {
      ring.has(result) == ring.has(self)
    }
  }

  // Where she ends depends only on which steps are refused.
  spec end = end_of_steps(sections, @across, @north, across, north, across, north)
  claim (result.across, result.north) == end

  var footing = self, across_left = across, north_left = north
  while across_left != 0 or north_left != 0 {
    invariant min(across, 0) <= across_left <= max(across, 0)
    invariant min(north, 0) <= north_left <= max(north, 0)
    invariant if is_open {
      footing.across + across_left == @across + across
        and footing.north + north_left == @north + north
    }

    invariant (footing.across - @across).abs() <= (across - across_left).abs()
    invariant (footing.north - @north).abs() <= (north - north_left).abs()
    invariant if (across == 0 or north == 0)
        and (footing.across + across_left != @across + across
          or footing.north + north_left != @north + north) {
      footing.faces_any(sections, across, north)
    }

    invariant footing.across + across_left == @across + across
      or @is_stopped_before(footing, sections, across, 0)
    invariant footing.north + north_left == @north + north
      or @is_stopped_before(footing, sections, 0, north)

    invariant end == end_of_steps(
      sections, footing.across, footing.north, across, north, across_left, north_left,
    )

    var next = copy footing
    if across_left != 0 and (across_left * north).abs() >= (north_left * across).abs() {
      next.across += across_left.sign()
      across_left -= across_left.sign()
    } else {
      next.north += north_left.sign()
      north_left -= north_left.sign()
    }

    spec before = footing
    footing = footing.step_to(next, sections)
    proof step_is_as_specified(before, next, sections)
  }

  footing
}

// A section stops her from going one more centimeter this way.
spec fn Footing.faces_any(self, sections: [Section], across: Int, north: Int) -> Bool {
  every next: Footing {
    if next.across == @across + across.sign() and next.north == @north + north.sign() {
      @loses_room_at(next, sections)
    }
  }
}

// A section stops a step this way, somewhere in the rectangle between here and `end`.
spec fn Footing.is_stopped_before(
  self,
  end: Footing,
  sections: [Section],
  across: Int,
  north: Int,
) -> Bool {
  any other: Footing {
    min(@across, end.across) <= other.across <= max(@across, end.across)
      and min(@north, end.north) <= other.north <= max(@north, end.north)
      and other.faces_any(sections, across, north)
  }
}

// She would have room to stand anywhere in the rectangle that this walk crosses.
pub spec fn Footing.has_open_ground(self, sections: [Section], across: Int, north: Int) -> Bool {
  every other: Footing {
    if min(across, 0) <= other.across - @across <= max(across, 0)
        and min(north, 0) <= other.north - @north <= max(north, 0) {
      other.is_clear_of(sections, elbow_room)
    }
  }
}

// A rectangle on the ground.
pub data Ring { across: Span, north: Span }

pub fn Ring.has(self, footing: Footing) -> Bool {
  @across.has(footing.across) and @north.has(footing.north)
}

pub spec fn Ring.has_on_edge(self, footing: Footing) -> Bool {
  @has(footing)
    and (footing.across == @across.low
      or footing.across == @across.high
      or footing.north == @north.low
      or footing.north == @north.high)
}

// One step leads from the one, in the ring, to the other, outside it.
pub spec fn Ring.is_left_by(self, inside: Footing, outside: Footing) -> Bool {
  @has(inside)
    and not @has(outside)
    and (inside.across - outside.across).abs() + (inside.north - outside.north).abs() == 1
}

// Wherever this walk could cross the ring's edge, there's a section on one side or the other.
pub spec fn Footing.is_fenced_by(
  self,
  ring: Ring,
  sections: [Section],
  across: Int,
  north: Int,
) -> Bool {
  every inside: Footing, outside: Footing {
    if ring.is_left_by(inside, outside)
        and @may_pass(inside, across, north)
        and @may_pass(outside, across, north) {
      not inside.is_clear_of(sections, 0) or not outside.is_clear_of(sections, 0)
    }
  }
}

pub spec fn Footing.may_pass(self, other: Footing, across: Int, north: Int) -> Bool {
  (other.across - @across).abs() <= across.abs() and (other.north - @north).abs() <= north.abs()
}
