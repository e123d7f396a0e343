expect direction(0) == Direction { east: 1000, ana: 0 }
expect direction(30 * degree) == Direction { east: 866, ana: 500 }
expect direction(quarter_turn) == Direction { east: 0, ana: 1000 }
expect turned(10 * degree, -quarter_turn) == 280 * degree
expect shortest_turn(350 * degree, 20 * degree) == 30 * degree

test "every direction is the nearest to the true one, and square to the one a quarter turn on" {
  for angle in 0..full_turn {
    here = direction(angle)
    expect F64(here.east).is_near(radians(angle).cos() * 1000.0, 0.501)
    expect F64(here.ana).is_near(radians(angle).sin() * 1000.0, 0.501)
    expect direction(turned(angle, quarter_turn)) == Direction { east: -here.ana, ana: here.east }
  }
}
