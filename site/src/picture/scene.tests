import ../rules/angle { degree }

const screen = Screen { width: 1280.0, height: 800.0 }

fn on_screen(shapes: [Shape], lens: Camera) -> List<List<Pixel>> {
  shapes
    .map(drawn => drawn.outline)
    .filter(pixels => outline.Frame.around(pixels).overlaps(lens.frame()))
}

test "the scene has the sections of the solids that stop her, and nothing else but the sky" {
  visitor = park.exhibits[each(0..12)].plot.doorstep().turned(each(0, 33, 90) * degree)
  viewpoint = Viewpoint { visitor, bearing: each(0.0, 2.5), is_through_eyes: true }
  lens = viewpoint.camera(screen)
  obstacles = visitor.slice.sections(park.verified.solids)
  shapes = obstacles.flat_map(found => shape.of_section(found, gold, lens))

  expected = on_screen(backdrop.sky(visitor.slice, lens) + shapes, lens)
  painted = on_screen(compose(viewpoint, [], screen).standing, lens)
  expect painted.size == expected.size and expected.all(pixels => painted.has(pixels))
}
