// The three-dimensional shapes that are left where a slice cuts a solid.
import ./angle { fine }
import ./space { Span }

// A place in a slice. `across` is measured from the visitor, and runs east until the slice turns.
pub data Spot { across: Int, north: Int, up: Int }

pub data Block { across: Span, north: Span, up: Span }

pub fn Block.has(self, spot: Spot) -> Bool {
  @across.has(spot.across) and @north.has(spot.north) and @up.has(spot.up)
}

pub fn Block.is_empty(self) -> Bool { @across.is_empty() or @north.is_empty() or @up.is_empty() }

// A ball, kept without any rounding. `middle` is the spot nearest to its true center, and `skew`
// makes up the difference. `stretch` is the squared length of a step across, in fine units.
pub data Orb { middle: Spot, fine_radius_squared: Int, stretch: Int, skew: Int }
  where -stretch <= skew <= stretch

pub fn Orb.has(self, spot: Spot) -> Bool {
  claim if result { @fine_radius_squared >= 0 }

  across = spot.across - @middle.across
  north = spot.north - @middle.north
  up = spot.up - @middle.up
  prove @stretch * across * across + @skew * across >= 0
  @stretch * across * across + @skew * across + (north * north + up * up) * fine * fine
    <= @fine_radius_squared
}

pub fn Orb.radius(self) -> F64 { F64(@fine_radius_squared).sqrt() / F64(fine) }

pub type Section = block(Block) | orb(Orb)

pub fn Section.has(self, spot: Spot) -> Bool {
  match self {
    :block(block) => block.has(spot)
    :orb(orb) => orb.has(spot)
  }
}
