fn beside_prize(east: Span) -> Extent {
  Extent { east, north: Span(-100, 100), ana: Span(-100, 100) }
}

fn flaw_in(start: Design, chosen: Edit) -> Flaw? {
  _ = start.edited(chosen) catch flaw { return flaw }
  none
}

test "a wall is refused for the rule that it breaks, in any direction" {
  (low, high, flaw): (Int, Int, Flaw?) = each(
    (80, 100, none),
    (-100, -80, none),
    (490, 500, none),
    (-500, -490, none),
    (70, 100, some(Flaw.near_middle)),
    (-100, -70, some(Flaw.near_middle)),
    (-500, 500, some(Flaw.near_middle)),
    (85, 100, some(Flaw.off_grid)),
    (-101, -80, some(Flaw.off_grid)),
    (80, 80, some(Flaw.backward)),
    (100, 80, some(Flaw.backward)),
    (80, 510, some(Flaw.off_plot)),
    (-510, -80, some(Flaw.off_plot)),
    (Int.min_value(), Int.max_value(), some(Flaw.off_plot)),
  )
  (span, wide) = (Span(low, high), beside_prize(Span(-100, 100)))
  for extent in [
    Extent { ..wide, east: span },
    Extent { ..wide, north: span },
    Extent { ..wide, ana: span },
  ] {
    expect flaw_in(blank, :add(extent)) == flaw
    expect flaw_in(blank, :start_from([extent])) == flaw
    expect flaw_in(blank.edited(:add(beside_prize(Span(200, 210)))), :change(0, extent)) == flaw
  }
}

test "there may be 24 walls, which may overlap, and a full courtyard can still be changed" {
  wall = beside_prize(Span(80, 100))
  var full = blank
  for _ in 0..24 { full = full.edited(:add(wall)) }
  expect flaw_in(full, :add(wall)) == :too_many_walls
  expect flaw_in(full, :change(23, beside_prize(Span(90, 100)))) is none
  expect flaw_in(full.edited(:remove(0)), :add(wall)) is none
}

test "an edit touches only the wall that it names" {
  extents = [100, 200, 300].map(east => beside_prize(Span(east, east + 10)))
  three = blank.edited(:start_from(extents.list()))
  expect three.edited(:remove(1)).walls.map(wall => wall.extent) == [extents[0], extents[2]]
  expect three.edited(:change(1, extents[0])).walls.map(wall => wall.extent)
    == [extents[0], extents[0], extents[2]]
  expect three.edited(:rename("Mine")).walls == three.walls
}

test "a name has 1 to 40 characters, however many bytes they take, and is kept as it's typed" {
  letter = each("a", "Ü", "🦒", "<")
  expect blank.edited(:rename(letter)).name == letter
  expect blank.edited(:rename(letter.repeat(40))).name == letter.repeat(40)
  expect flaw_in(blank, :rename(letter.repeat(41))) == :bad_name
  expect flaw_in(blank, :rename("")) == :bad_name
}

test "a name may have white space in it, but not only that" {
  space = each(" ", "\t", "\u{a0}", "\u{3000}", "\u{200b}")
  expect flaw_in(blank, :rename(space.repeat(each(1, 40)))) == :blank_name
  expect blank.edited(:rename("{space}a{space}")).name == "{space}a{space}"
}
