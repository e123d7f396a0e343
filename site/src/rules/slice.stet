// The three-dimensional slice of the park that passes through the visitor.
import ./angle { Angle, fine, half_turn }
import ./section { Block, Orb, Section, Spot }
import ./space { Hyperball, Hyperbox, Point, Solid, Span }

// A slice always holds north and up. Its third direction, across, is east turned toward ana by
// `turn`. It turns about the visitor, who is at `fine_east` and `fine_ana`.
pub data Slice { fine_east: Int = 0, fine_ana: Int = 0, turn: Angle = 0 }

// Where a spot of this slice is in the park.
pub spec fn Slice.point(self, spot: Spot) -> Point {
  way = angle.direction(@turn)
  Point {
    fine_east: @fine_east + spot.across * way.east,
    north: spot.north,
    up: spot.up,
    fine_ana: @fine_ana + spot.across * way.ana,
  }
}

// It runs east and west, so no step along it goes toward ana or kata.
pub fn Slice.is_flat(self) -> Bool { @turn == 0 or @turn == half_turn }

pub fn Slice.turned(self, amount: Int) -> Slice {
  Slice { ..self, turn: angle.turned(@turn, amount) }
}

// The same slice, measured from a new place along it.
pub fn Slice.shifted(self, across: Int) -> Slice {
  claim result.turn == @turn
  spec there = @point(Spot { across, north: 0, up: 0 })
  claim result.fine_east == there.fine_east and result.fine_ana == there.fine_ana

  way = angle.direction(@turn)
  Slice {
    ..self,
    fine_east: @fine_east + across * way.east,
    fine_ana: @fine_ana + across * way.ana,
  }
}

pub fn Slice.sections(self, solids: [Solid]) -> List<Section> {
  claim every spot: Spot {
    (any found in result { found.has(spot) }) == (any solid in solids { solid.has(@point(spot)) })
  }

  solids.filter_map(solid => @cut(solid))
}

// The part of a solid that lies in this slice, with nothing added and nothing left out.
pub fn Slice.cut(self, solid: Solid) -> Section? {
  claim every spot: Spot {
    solid.has(@point(spot)) == (result is some(found) and found.has(spot))
  }

  match solid {
    :box(box) => {
      block = @cut_box(box)
      if block.is_empty() { none } else { :block(block) }
    }
    :ball(ball) => {
      orb = @cut_ball(ball)
      if orb.fine_radius_squared < 0 { none } else { :orb(orb) }
    }
  }
}

pub fn Slice.cut_box(self, box: Hyperbox) -> Block {
  claim every spot: Spot { result.has(spot) == Solid.box(box).has(@point(spot)) }

  way = angle.direction(@turn)
  by_east = steps_within(box.east.in_fine_units(), @fine_east, way.east)
  by_ana = steps_within(box.ana.in_fine_units(), @fine_ana, way.ana)
  across = match (by_east, by_ana) {
    (some(east), some(ana)) => east.shared_with(ana)
    (some(only), none) | (none, some(only)) => only
    (none, none) => panic("a direction is never zero")
  }

  Block { across, north: box.north, up: box.up }
}

// The numbers of strides from `start` that end within `span`, or none if every number does.
fn steps_within(span: Span, start: Int, stride: Int) -> Span? {
  claim every steps: Int {
    (span.low <= start + steps * stride <= span.high)
      == (if result is some(limit) { limit.has(steps) } else { true })
  }

  (low, high) = (span.low - start, span.high - start)
  if stride > 0 { return Span(low.ceil_div(stride), high.floor_div(stride)) }
  if stride < 0 {
    return Span((-high).ceil_div(-stride), (-low).floor_div(-stride))
  }

  if span.has(start) { none } else { Span(1, 0) }
}

fn Slice.cut_ball(self, ball: Hyperball) -> Orb {
  claim every spot: Spot { result.has(spot) == Solid.ball(ball).has(@point(spot)) }

  way = angle.direction(@turn)
  (east, ana) = (ball.east * fine - @fine_east, ball.ana * fine - @fine_ana)
  stretch = way.east * way.east + way.ana * way.ana
  along = east * way.east + ana * way.ana
  across = (2 * along + stretch).floor_div(2 * stretch)
  (miss_east, miss_ana) = (across * way.east - east, across * way.ana - ana)
  miss_squared = miss_east * miss_east + miss_ana * miss_ana

  // The orb's terms make up a spot's squared distance from the ball's middle, in east and ana.
  prove every spot: Spot {
    (off_east, off_ana) =
      (@point(spot).fine_east - ball.east * fine, @point(spot).fine_ana - ball.ana * fine)
    past = spot.across - across
    off_east * off_east + off_ana * off_ana
      == stretch * past * past + 2 * (across * stretch - along) * past + miss_squared
  }

  Orb {
    middle: Spot { across, north: ball.north, up: ball.up },
    fine_radius_squared: ball.radius * ball.radius * fine * fine - miss_squared,
    stretch,
    skew: 2 * (across * stretch - along),
  }
}
