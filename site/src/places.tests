// Places and slices that the tests of several folders share.
import random
import ./park/park
import ./rules/angle { degree, fine, full_turn }
import ./rules/slice { Slice }
import ./rules/space { Solid }
import ./rules/visitor { Visitor }

// Somewhere inside the hedge that's in none of these solids. Generated numbers lean toward zero, so
// dice are used to spread these evenly over the park. Her east and ana are multiples of `grain`
// fine units, and her angle is one of `turn_step`.
pub fn anywhere(
  edit dice: random.Rng,
  solids: [Solid] = park.verified.solids,
  grain: Int = fine,
  turn_step: Int = 1,
) -> Visitor {
  loop {
    fine_east = dice.below(5000 * fine / grain) * grain - 2500 * fine
    fine_ana = dice.below(3000 * fine / grain) * grain - 1500 * fine
    turn = dice.below(full_turn / turn_step) * turn_step
    place = Visitor { slice: Slice { fine_east, fine_ana }, north: dice.below(7000) - 900 }
    if place.can_stand_among(solids) { return place.turned(turn) }
  }
}

// A slice that goes this many fine units into the side of a ball, or the corner of a box.
pub fn grazing(solid: Solid, depth: Int) -> Slice {
  box = solid.bounds()
  fine_ana = box.ana.high * fine - depth
  match solid {
    :ball(ball) => Slice { fine_east: ball.east * fine, fine_ana }
    :box(_) => Slice { fine_east: box.east.low * fine, fine_ana, turn: 45 * degree }
  }
}
