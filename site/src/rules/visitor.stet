// Where the visitor is in four dimensions, and the two ways that can change.
import ./angle { fine, quarter_turn }
import ./section { Spot }
import ./slice { Slice }
import ./space { Area, Hyperbox, Point, Solid, Span }
import ./walking { Footing, Ring, body_height, elbow_room }

pub data Visitor { slice: Slice = Slice {}, north: Int = 0 }

// She enters at the origin, in the unturned slice that the page calls home.
pub const at_gate = Visitor {}

pub fn Visitor.footing(self) -> Footing { Footing { across: 0, north: @north } }

// Her east and north as a footing of the gate's slice, rounded down to a centimeter.
pub fn Visitor.home_footing(self) -> Footing {
  Footing { across: @slice.fine_east.floor_div(fine), north: @north }
}

pub spec fn Visitor.is_within(self, area: Area) -> Bool {
  area.east.low * fine <= @slice.fine_east <= area.east.high * fine and area.north.has(@north)
}

// The visitor who stands at another footing of this one's slice.
pub spec fn Visitor.moved_to(self, footing: Footing) -> Visitor {
  Visitor { slice: @slice.shifted(footing.across), north: footing.north }
}

// She's in the other's slice, at this footing of it.
pub spec fn Visitor.is_at(self, footing: Footing, other: Visitor) -> Bool {
  there = other.slice.point(Spot { across: footing.across, north: footing.north, up: 0 })
  @slice.turn == other.slice.turn
    and @slice.fine_east == there.fine_east
    and @slice.fine_ana == there.fine_ana
    and @north == there.north
}

pub spec fn Visitor.is_in_any(self, solids: [Solid]) -> Bool {
  any up in 0..=body_height {
    any solid in solids {
      solid.has(Point { fine_east: @slice.fine_east, north: @north, up, fine_ana: @slice.fine_ana })
    }
  }
}

// They're at the same point of the park, however their slices are turned.
pub spec fn Visitor.stands_with(self, other: Visitor) -> Bool {
  @slice.fine_east == other.slice.fine_east
    and @slice.fine_ana == other.slice.fine_ana
    and @north == other.north
}

pub spec fn Visitor.at_angle_of(self, other: Visitor) -> Visitor {
  Visitor { ..self, slice: Slice { ..@slice, turn: other.slice.turn } }
}

// Nothing can stop a turn, and a turn can't put her in anything, since the slice pivots on her
// spine.
pub fn Visitor.turned(self, amount: Int) -> Visitor {
  claim every solids: [Solid] { result.is_in_any(solids) == @is_in_any(solids) }
  claim result.stands_with(self)
  claim result.slice.turn == (@slice.turn + amount).floor_mod(4 * quarter_turn)

  Visitor { ..self, slice: @slice.turned(amount) }
}

pub proof fn four_quarter_turns_restore(visitor: Visitor, quarter: Int) {
  require quarter == quarter_turn or quarter == -quarter_turn
  claim identical(visitor.turned(quarter).turned(quarter).turned(quarter).turned(quarter), visitor)
}

// So it makes no difference how an animation divides a turn among its frames.
pub proof fn turns_add_up(visitor: Visitor, first: i32, second: i32) {
  claim identical(visitor.turned(first).turned(second), visitor.turned(Int(first) + second))
}

pub fn Visitor.walked(self, solids: [Solid], across: Int, north: Int) -> Visitor {
  claim if not @is_in_any(solids) { not result.is_in_any(solids) }

  // She ends just where a walk among the sections that she sees does, in the same slice. So all
  // that's claimed of `Footing.walk` holds for her.
  claim if @slice.sections(solids) returns seen {
    if @footing().walk(seen, across, north) returns end { result == @moved_to(end) }
  }

  // There are no unseen walls.
  claim if @slice.sections(solids) returns seen {
    if @footing().has_open_ground(seen, across, north) {
      result.slice == @slice.shifted(across) and result.north == @north + north
    }
  }

  // She doesn't cross a ring of walls.
  claim every ring: Ring {
    if not @is_in_any(solids) and @is_fenced_by(ring, solids) {
      any stop: Footing {
        result.is_at(stop, self) and ring.has(stop) == ring.has(@footing())
      }
    }
  }

  // A route may have thousands of short walks, so each cuts only the solids that it could meet.
  around = @surroundings(across, north)
  sections = @slice.sections(solids.filter(solid => solid.may_meet(around)))
  prove every spot: Spot {
    if @footing().may_touch(spot, across, north) {
      (any found in sections { found.has(spot) }) == @has_solid_at(spot, solids)
    }
  } by {
    surroundings_hold(self, across, north, spot)
  }

  prove every other: Footing {
    if @footing().may_pass(other, across, north) {
      other.is_clear_of(sections, 0) == not @is_blocked_at(other, solids)
    }
  }

  prove if not @is_in_any(solids) { @footing().is_clear_of(sections, 0) }

  footing = @footing().walk(sections, across, north)
  proof {
    if @slice.sections(solids) returns all {
      walking.far_sections_make_no_difference(@footing(), sections, all, across, north)
      prove if @footing().has_open_ground(all, across, north) {
        @footing().has_open_ground(sections, across, north)
      }
    }
  }

  prove every up in 0..=body_height {
    spot = Spot { across: footing.across, north: footing.north, up }
    @is_in_any(solids) or not @has_solid_at(spot, solids)
  }

  Visitor { slice: @slice.shifted(footing.across), north: footing.north }
}

spec fn Visitor.has_solid_at(self, spot: Spot, solids: [Solid]) -> Bool {
  any solid in solids { solid.has(@slice.point(spot)) }
}

// There's nowhere to stand at this footing of her slice.
pub spec fn Visitor.is_blocked_at(self, footing: Footing, solids: [Solid]) -> Bool {
  any spot: Spot { footing.is_near(spot, 0) and @has_solid_at(spot, solids) }
}

// Each step of her slice that crosses the ring's edge has a solid at one end or the other.
pub spec fn Visitor.is_fenced_by(self, ring: Ring, solids: [Solid]) -> Bool {
  every inside: Footing, outside: Footing {
    if ring.is_left_by(inside, outside) {
      @is_blocked_at(inside, solids) or @is_blocked_at(outside, solids)
    }
  }
}

// A box that holds all that she could touch on this walk, whichever way her slice is turned.
fn Visitor.surroundings(self, across: Int, north: Int) -> Hyperbox {
  reach = across.abs() + elbow_room + 1
  Hyperbox {
    east: Span.around(@slice.fine_east.floor_div(fine), reach),
    north: Span.around(@north, north.abs() + elbow_room),
    up: Span(0, body_height),
    ana: Span.around(@slice.fine_ana.floor_div(fine), reach),
  }
}

proof fn surroundings_hold(walker: Visitor, across: Int, north: Int, spot: Spot) {
  claim if walker.footing().may_touch(spot, across, north) {
    Solid.box(walker.surroundings(across, north)).has(walker.slice.point(spot))
  }
}

// Whether the part of a solid that's in her slice comes within `reach` of her spine.
pub fn Visitor.touches(self, solid: Solid, reach: Int = elbow_room) -> Bool {
  claim result == any spot: Spot {
    @footing().is_near(spot, reach) and solid.has(@slice.point(spot))
  }

  @slice.cut(solid) is some(found) and @footing().touches(found, reach: reach)
}

pub fn Visitor.can_stand_among(self, solids: [Solid]) -> Bool {
  claim result == not @is_in_any(solids)

  prove every up in 0..=body_height {
    spot = Spot { across: 0, north: @north, up }
    @footing().is_near(spot, 0)
      and @slice.point(spot)
        == Point { fine_east: @slice.fine_east, north: @north, up, fine_ana: @slice.fine_ana }
  }

  not solids.any(solid => @touches(solid, reach: 0))
}
