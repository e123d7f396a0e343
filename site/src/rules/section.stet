// The three-dimensional shapes that are left where a slice cuts a solid.
import ./angle { fine }
import ./space { Span }

// A place in a slice. `across` is measured from the visitor, and runs east until the slice turns.
pub data Spot { across: Int, north: Int, up: Int }

pub data Block { across: Span, north: Span, up: Span }

pub fn Block.has(self, spot: Spot) -> Bool {
  @across.has(spot.across) and @north.has(spot.north) and @up.has(spot.up)
}

pub fn Block.is_empty(self) -> Bool { @across.is_empty() or @north.is_empty() or @up.is_empty() }

// A ball, kept without any rounding. `middle` is the spot nearest to its true center, and `skew`
// makes up the difference. `stretch` is the squared length of a step across, in fine units.
pub data Orb { middle: Spot, fine_radius_squared: Int, stretch: Int, skew: Int }
  where -stretch <= skew <= stretch

pub spec fn Orb.has(self, spot: Spot) -> Bool {
  claim if result { @fine_radius_squared >= 0 }

  across = spot.across - @middle.across
  north = spot.north - @middle.north
  up = spot.up - @middle.up
  prove @stretch * across * across + @skew * across >= 0
  @stretch * across * across + @skew * across + (north * north + up * up) * fine * fine
    <= @fine_radius_squared
}

pub fn Orb.radius(self) -> F64 { F64(@fine_radius_squared).sqrt() / F64(fine) }

pub type Section = block(Block) | orb(Orb)

pub spec fn Section.has(self, spot: Spot) -> Bool {
  match self {
    :block(block) => block.has(spot)
    :orb(orb) => orb.has(spot)
  }
}

// The smallest block around it, to the nearest centimeter.
pub fn Section.bounds(self) -> Block {
  match self {
    :block(block) => block
    :orb(orb) => {
      reach = orb.radius().round().to_int_clamped()
      Block {
        across: Span.around(orb.middle.across, reach),
        north: Span.around(orb.middle.north, reach),
        up: Span.around(orb.middle.up, reach),
      }
    }
  }
}

pub fn Section.touches(self, region: Block) -> Bool {
  claim result == any spot: Spot { region.has(spot) and @has(spot) }

  match self {
    :block(block) => block.meets(region)
    :orb(orb) => orb.meets(region)
  }
}

pub fn Block.meets(self, other: Block) -> Bool {
  claim result == any spot: Spot { other.has(spot) and @has(spot) }

  spot = other.nearest(Spot { across: @across.low, north: @north.low, up: @up.low })
  @has(spot) and other.has(spot)
}

fn Orb.meets(self, region: Block) -> Bool {
  claim result == any spot: Spot { region.has(spot) and @has(spot) }

  spot = region.nearest(@middle)
  (across, north, up) =
    (spot.across - @middle.across, spot.north - @middle.north, spot.up - @middle.up)

  // No other spot of the region is nearer to the middle, along any of the three directions.
  prove every other: Spot {
    if region.has(other) and @has(other) { @has(spot) }
  } by {
    if region.has(other) {
      grows_outward(@stretch, @skew, across, other.across - @middle.across)
      grows_outward(1, 0, north, other.north - @middle.north)
      grows_outward(1, 0, up, other.up - @middle.up)
    }
  }

  distance_squared =
    @stretch * across * across + @skew * across + (north * north + up * up) * fine * fine
  region.has(spot) and distance_squared <= @fine_radius_squared
}

// Each term of an orb's equation grows with the distance from its middle.
proof fn grows_outward(stretch: Int, skew: Int, near: Int, far: Int) {
  require -stretch <= skew <= stretch
  require 0 <= near <= far or far <= near <= 0
  claim stretch * near * near + skew * near <= stretch * far * far + skew * far
}

pub fn Block.nearest(self, spot: Spot) -> Spot {
  Spot {
    across: @across.nearest(spot.across),
    north: @north.nearest(spot.north),
    up: @up.nearest(spot.up),
  }
}
