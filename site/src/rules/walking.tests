import ./section { Orb, Spot }

const start = Footing { across: 0, north: 0 }

fn wall(across: Span, north: Span, up: Span = Span(0, 200)) -> Section {
  :block(Block { across, north, up })
}

expect start.walk([], -300, 125) == Footing { across: -300, north: 125 }

test "even a wall with no thickness stops her, however long the walk" {
  sheet = wall(Span(-500, 500), Span(100, 100))
  expect start.walk([sheet], 0, 5000) == Footing { across: 0, north: 74 }
}

test "she slides along a wall that she meets at a slant" {
  expect start.walk([wall(Span(-500, 500), Span(100, 130))], 200, 200)
    == Footing { across: 200, north: 74 }
}

test "she walks under a beam that clears her head, but not one that's a centimeter lower" {
  expect start.walk([wall(Span(-99, 99), Span(100, 130), up: Span(141, 200))], 0, 300).north == 300
  expect start.walk([wall(Span(-99, 99), Span(100, 130), up: Span(140, 200))], 0, 300).north == 74
}

test "a ball stops her at its curve, and not at a box around it" {
  middle = Spot { across: 85, north: 300, up: 100 }
  ball = Orb { middle, fine_radius_squared: 100_000 * 100_000, stretch: 1_000_000, skew: 0 }

  // Her shoulder passes 60 from the center, where a ball of radius 100 bulges out by 80.
  expect start.walk([:orb(ball)], 0, 600).north == 300 - 80 - elbow_room - 1
}

test "with a wall at her elbow, she can walk along it or away, but no closer" {
  close = [wall(Span(5, 35), Span(-500, 500))]
  expect start.walk(close, 100, 0) == start
  expect start.walk(close, 0, 100) == Footing { across: 0, north: 100 }
  expect start.walk(close, -100, 0) == Footing { across: -100, north: 0 }
}

test "with a wall at her elbow, she comes no closer to another than she is to that one" {
  corner = [wall(Span(5, 35), Span(-500, 500)), wall(Span(-500, 35), Span(100, 130))]
  expect start.walk(corner, 0, 300) == Footing { across: 0, north: 95 }
  expect start.walk(corner, 0, 300).walk(corner, -50, -50) == Footing { across: -50, north: 45 }
}
