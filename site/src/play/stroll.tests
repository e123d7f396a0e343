import math { pi }
import ../park/grounds
import ../rules/angle { fine, quarter_turn }
import ../rules/slice { Slice }
import ../rules/visitor { at_gate }

fn run(edit strolling: Stroll, seconds: Int, rate: Int, controls: Controls = Controls {}) {
  for _ in 0..seconds * rate { strolling.advance(1.0 / F64(rate), controls) }
}

test "four quarter turns restore the viewpoint, however the presses and frames fall" (
  gaps: [u8; 4],
) {
  var strolling = Stroll(at_gate.turned(137).walked([], 90, 20))
  before = strolling.viewpoint
  for gap in gaps {
    strolling.turn_by(quarter_turn)
    strolling.advance(F64(gap) / 1000.0, Controls {})
  }

  expect strolling.viewpoint != before
  run(edit strolling, 5, 10)
  expect strolling.viewpoint == before and not strolling.is_moving()
}

test "held keys walk four meters or turn forty degrees in a second, at any frame rate" {
  rate = each(10, 60, 144, 500)
  var strolling = Stroll(at_gate)
  run(edit strolling, 1, rate, controls: Controls { right: 1 })
  run(edit strolling, 1, rate, controls: Controls { turn: -1 })
  run(edit strolling, 1, rate)
  expect strolling.viewpoint.visitor == at_gate.walked([], 400, 0).turned(-40 * degree)
}

test "forward is the way that the camera faces" {
  var strolling = Stroll(at_gate)
  strolling.look_by(-pi / 2.0)
  run(edit strolling, 1, 10, controls: Controls { forward: 1 })
  expect strolling.viewpoint.visitor == at_gate.walked([], -400, 0)
}

test "a walk ends exactly where it was sent" {
  var strolling = Stroll(at_gate)
  strolling.walk_by(-333, 71)
  run(edit strolling, 2, each(10, 60, 500))
  expect strolling.viewpoint.visitor == at_gate.walked([], -333, 71) and not strolling.is_moving()
}

test "a turn interrupts a walk" {
  var strolling = Stroll(at_gate)
  strolling.walk_by(1000, 0)
  run(edit strolling, 1, 10)
  strolling.turn_by(quarter_turn)
  run(edit strolling, 3, 10)
  expect strolling.viewpoint.visitor == at_gate.walked([], 400, 0).turned(quarter_turn)
}

test "all over the park, a key or a click walks her up to each solid and no farther" {
  is_by_key = each(false, true)
  var balls_met = 0
  for index, solid in park.verified.solids {
    box = solid.bounds()
    (fine_east, fine_ana) = (box.east.middle() * fine, box.ana.middle() * fine)
    start =
      Visitor { slice: Slice { fine_east, fine_ana }, north: box.north.low - 40 }.turned(index * 70)
    if not grounds.extent.north.has(start.north)
        or not start.can_stand_among(park.verified.solids) {
      continue
    }

    var strolling = Stroll(start)
    if not is_by_key { strolling.walk_by(0, 120) }
    for _ in 0..3 {
      strolling.advance(0.1, Controls { forward: if is_by_key { 1 } else { 0 } })
    }

    ahead = List.filled_by(121, steps => Visitor { ..start, north: start.north + steps })
    bump = ahead.find_where(walker => walker.touches(solid)) else 121
    expect strolling.viewpoint.visitor == start.walked(park.verified.solids, 0, 120)
    expect strolling.viewpoint.visitor.north < start.north + bump
    if solid is :ball(_) and bump < 121 { balls_met += 1 }
  }

  expect balls_met > 300
}
