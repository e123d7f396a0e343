import ./angle { degree, quarter_turn }

const ball = Solid.ball(Hyperball { east: 1000, north: 0, up: 0, ana: 0, radius: 500 })

const box = Hyperbox {
  east: Span(-300, 400),
  north: Span(5, 6),
  up: Span(0, 9),
  ana: Span(-100, 50),
}

fn radius_in(slice: Slice) -> F64? {
  :orb(orb) = try slice.cut(ball) else return none
  orb.radius()
}

test "a ball shrinks and vanishes as the slice moves away from its center" {
  expect radius_in(Slice {}) == 500.0
  expect radius_in(Slice { fine_ana: 300 * fine }) == 400.0
  expect radius_in(Slice { fine_ana: -400 * fine }) == 300.0
  expect radius_in(Slice { fine_ana: 501 * fine }) is none
}

test "a ball to the east vanishes in a quarter turn, and is on the other side after two" {
  expect Slice { turn: quarter_turn }.cut(ball) is none
  expect Slice { turn: 180 * degree }.cut(ball) is some(:orb(orb)) and orb.middle.across == -1000
}

test "a box shows its width, then its diagonal, and then its depth toward ana" {
  expect Slice {}.cut_box(box).across == Span(-300, 400)
  expect Slice { turn: 30 * degree }.cut_box(box).across == Span(-200, 100)
  expect Slice { turn: quarter_turn }.cut_box(box).across == Span(-100, 50)
  expect Slice { turn: 270 * degree }.cut_box(box).across == Span(-50, 100)
}

test "a box that's a hair's breadth outside the slice leaves nothing in it" {
  expect Slice { fine_ana: 50 * fine }.cut(:box(box)) is not none
  expect Slice { fine_ana: 50 * fine + 1 }.cut(:box(box)) is none
}
