import ./angle { Angle, degree, fine }
import ./space { Hyperbox, Span }

const wall = Solid.box(Hyperbox {
  east: Span(-900, 900),
  north: Span(100, 130),
  up: Span(0, 200),
  ana: Span(-50, 50),
})

test "a wall that's wide to the east can be walked around toward ana" {
  expect at_gate.walked([wall], 0, 300).north == 74

  around =
    at_gate.turned(quarter_turn).walked([wall], 80, 0).walked([wall], 0, 300).walked([wall], -80, 0)
  expect around.turned(-quarter_turn) == Visitor { north: 300 }
}

test "a wall that's just outside her slice doesn't stop her, however close it is" {
  expect Visitor { slice: Slice { fine_ana: 50 * fine } }.walked([wall], 0, 300).north == 74
  expect Visitor { slice: Slice { fine_ana: 50 * fine + 1 } }.walked([wall], 0, 300).north == 300
}

test "walking across a slanted slice takes her both east and ana" {
  expect at_gate.turned(30 * degree).walked([], 200, 0).slice
    == Slice { fine_east: 173_200, fine_ana: 100_000, turn: 30 * degree }
}

test "walking there and back at any angle ends exactly where it began" (turn: Angle, across: i8) {
  start = at_gate.turned(turn)
  expect start.walked([], across, 7).walked([], -Int(across), -7) == start
}
