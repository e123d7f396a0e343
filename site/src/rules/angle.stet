// Angles are whole tenths of a degree, so no amount of turning builds up a rounding error.

pub const degree = 10
pub const quarter_turn = 90 * degree
pub const half_turn = 180 * degree
pub const full_turn = 360 * degree

// The length of a Direction, and so the number of fine units in a centimeter.
pub const fine = 1000

pub type Angle = Int where 0 <= it < full_turn

// An angle's cosine and sine, in thousandths.
pub data Direction { east: Int, ana: Int }

pub fn turned(angle: Angle, amount: Int) -> Angle { (angle + amount).floor_mod(full_turn) }

// The amount to turn by, going the shorter way round. Half a turn counts as positive.
pub fn shortest_turn(from: Angle, to: Angle) -> Int {
  claim turned(from, result) == to
  claim -half_turn < result <= half_turn

  amount = (to - from).floor_mod(full_turn)
  if amount > half_turn { amount - full_turn } else { amount }
}

pub fn radians(angle: Int) -> F64 { (F64(angle) / F64(degree)).to_radians() }

// Only the part within a quarter is rounded, so a quarter turn is always an exact right angle.
pub fn direction(angle: Angle) -> Direction {
  claim result.east != 0 or result.ana != 0
  claim if angle == 0 { result == Direction { east: fine, ana: 0 } }
  claim if angle == half_turn { result == Direction { east: -fine, ana: 0 } }
  claim if angle == quarter_turn { result == Direction { east: 0, ana: fine } }
  claim if angle == 3 * quarter_turn { result == Direction { east: 0, ana: -fine } }

  if angle == 0 { return Direction { east: fine, ana: 0 } }
  if angle == half_turn { return Direction { east: -fine, ana: 0 } }
  if angle == quarter_turn { return Direction { east: 0, ana: fine } }
  if angle == 3 * quarter_turn { return Direction { east: 0, ana: -fine } }
  rest = radians(angle % quarter_turn)
  cosine = (rest.cos() * F64(fine)).round().to_int_clamped(1, fine)
  sine = (rest.sin() * F64(fine)).round().to_int_clamped(0, fine)
  match angle / quarter_turn {
    0 => Direction { east: cosine, ana: sine }
    1 => Direction { east: -sine, ana: cosine }
    2 => Direction { east: -cosine, ana: -sine }
    else => Direction { east: sine, ana: -cosine }
  }
}
