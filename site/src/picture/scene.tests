import math { tau }
import random
import ../places { anywhere }
import ../rules/angle { degree, fine }
import ../rules/slice { Slice }
import ../rules/space { Solid }
import ./rays { first_hit }

const screen = Screen { width: 1280.0, height: 800.0 }

const grid: List<Pixel> = List.filled_by(640, cell => Pixel {
  x: F64(cell % 32) * 40.0 + 19.3,
  y: F64(cell / 32) * 40.0 + 19.3,
})

fn on_screen(shapes: [Shape], lens: Camera) -> List<List<Pixel>> {
  shapes
    .map(drawn => drawn.outline)
    .filter(pixels => outline.Frame.around(pixels).overlaps(lens.frame()))
}

// What has to be drawn standing, in no particular order.
fn shapes_owed(viewpoint: Viewpoint, jewels: [Hyperball], lens: Camera) -> List<Shape> {
  (cutting, feet) = (viewpoint.visitor.slice, Vector(0, viewpoint.visitor.north, 0))
  prizes = cutting.sections(jewels.map(jewel => Solid.ball(jewel)))
  sections = cutting.sections(park.verified.solids) + prizes
  around_her = backdrop.sky(cutting, lens)
    + sections.flat_map(found => shape.of_section(found, gold, lens))
    + prizes.flat_map(found => shape.halo(found, gold, lens))
  if viewpoint.is_through_eyes { return around_her }
  around_her + figure.shapes(feet, viewpoint.pose, lens) + [figure.coat_shape(feet, lens)]
}

fn expect_all_that_is_owed(viewpoint: Viewpoint, jewels: [Hyperball], size: Screen) {
  lens = viewpoint.camera(size)
  expected = on_screen(shapes_owed(viewpoint, jewels, lens), lens)
  painted = on_screen(compose(viewpoint, jewels, size).standing, lens)
  expect painted.size == expected.size and expected.all(pixels => painted.has(pixels))
}

test "the scene has the sections that stop her, and nothing else but the sky and herself" {
  visitor = park.exhibits[each(0..12)].plot.doorstep().turned(each(0, 33, 90) * degree)
  viewpoint = Viewpoint { visitor, bearing: each(0.0, 2.5), is_through_eyes: each(false, true) }
  expect_all_that_is_owed(viewpoint, [], screen)
}

fn any_view(seed: u32, is_through_eyes: Bool) -> Viewpoint {
  var dice = random.new(seed)
  visitor = anywhere(edit dice)
  Viewpoint { visitor, bearing: dice.float() * tau, is_through_eyes }
}

test "anywhere and on any screen, it has just those and the prizes that are left" (seed: u32) {
  jewels = park.verified.prizes[Int(seed) % 6..].map(prize => prize.jewel)
  for size in [screen, Screen { width: 360.0, height: 420.0 }] {
    for is_through_eyes in [false, true] {
      expect_all_that_is_owed(any_view(seed, is_through_eyes), jewels, size)
    }
  }
}

// Returns the solid that's met at each pixel of the grid where something is painted.
fn expect_to_match_rays(viewpoint: Viewpoint) -> List<Int?> {
  (lens, cutting) = (viewpoint.camera(screen), viewpoint.visitor.slice)
  her = figure.shapes(Vector(0, viewpoint.visitor.north, 0), viewpoint.pose, lens)
  shapes = compose(viewpoint, [], screen).standing.filter(
    drawn => drawn.opacity == 1.0 and drawn.paint is not :fade(_, _, _) and not her.has(drawn)
  )
  var hits = List<Int?>()
  for pixel in grid {
    top = shapes.last_where(drawn => outline.overlap(drawn.outline, [pixel]))
    if top is not none { hits.push(first_hit(cutting, lens, pixel)) }
    expect rays.near(pixel)
      .any(nearby => is_of(top, first_hit(cutting, lens, nearby), cutting, lens))
  }

  hits
}

test "in both views, the top shape at a pixel is opaque, and is the solid that a ray meets first" {
  set_time_limit(120s)
  var solid_pixels = 0
  for seed in 0..60 {
    solid_pixels += expect_to_match_rays(any_view(u32(seed), seed % 2 == 0)).size
  }

  expect solid_pixels > 3000
}

// The slices that lie in the four sides of a solid's bounds, each both ways round, and `outside`
// them by that many fine units. For a ball, those touch it in one point.
fn slices_along(solid: Solid, outside: Int) -> List<Slice> {
  box = solid.bounds()
  (east, ana) =
    (box.east.in_fine_units().widened(outside), box.ana.in_fine_units().widened(outside))
  (fine_east, fine_ana) = (box.east.middle() * fine, box.ana.middle() * fine)
  [
    Slice { fine_east, fine_ana: ana.low },
    Slice { fine_east, fine_ana: ana.high },
    Slice { fine_east: east.low, fine_ana, turn: 90 * degree },
    Slice { fine_east: east.high, fine_ana, turn: 90 * degree },
  ].flat_map(cutting => [cutting, cutting.turned(180 * degree)])
}

test "every solid is drawn when her slice lies exactly in its side, and not when it's just outside" {
  set_time_limit(180s)
  (outside, is_through_eyes) = (each(0, 1), each(false, true))
  for part in park.parts {
    for cutting in slices_along(part.solid, outside) {
      visitor = Visitor { slice: cutting, north: part.solid.bounds().north.low - 1000 }
      viewpoint = Viewpoint { visitor, is_through_eyes }
      lens = viewpoint.camera(screen)
      owed = cutting.sections([part.solid]).flat_map(found => shape.of_section(found, gold, lens))
      painted = on_screen(compose(viewpoint, [], screen, parts: [part]).standing, lens)
      nothing = on_screen(compose(viewpoint, [], screen, parts: []).standing, lens)
      expect on_screen(owed, lens).is_empty() == (outside > 0)
      expect on_screen(owed, lens).all(pixels => painted.has(pixels))
      expect painted.size == nothing.size + on_screen(owed, lens).size
    }
  }
}

test "a ray meets a wall whose face her slice lies in, and the picture has it there" {
  set_time_limit(120s)
  wall = park.verified.solids[0]
  (cutting, is_through_eyes) = (slices_along(wall, 0)[each(0..8)], each(false, true))
  viewpoint = Viewpoint { visitor: Visitor { slice: cutting }, is_through_eyes }
  expect expect_to_match_rays(viewpoint).has(0)
  expect_all_that_is_owed(viewpoint, [], screen)
}

// The shape is one of this solid's, or else there's neither.
fn is_of(drawn: Shape?, solid: Int?, cutting: Slice, lens: Camera) -> Bool {
  index = solid else return drawn is none
  found = cutting.cut(park.verified.solids[index]) else return false
  shape.of_section(found, gold, lens).any(own => drawn?.outline == own.outline)
}

// How many of the grid's rays meet each exhibit first.
fn rays_on_exhibits(viewpoint: Viewpoint) -> Map<Text, Int> {
  var counts = Map<Text, Int>()
  for pixel in grid {
    hit = first_hit(viewpoint.visitor.slice, viewpoint.camera(screen), pixel) else continue
    counts.get_or_insert(park.parts[hit].exhibit else continue, 0) += 1
  }

  counts
}

test "an exhibit that fills a fiftieth of the screen is in sight" {
  set_time_limit(120s)
  for seed in 0..1500 {
    viewpoint = any_view(u32(seed), seed % 4 > 0)
    names = compose(viewpoint, [], screen).exhibits_in_sight
    expect rays_on_exhibits(viewpoint)
      .all((name, count) => names.has(name) or count * 50 < grid.size)
  }
}

// The exhibits whose shapes are the top opaque ones at some pixels of the grid, with how many.
fn painted_exhibits(viewpoint: Viewpoint, composed: Scene) -> Map<Text, Int> {
  (lens, cutting) = (viewpoint.camera(screen), viewpoint.visitor.slice)
  opaque = composed.standing.filter(
    drawn => drawn.opacity == 1.0 and drawn.paint is :flat(_) | :ball(_, _, _)
  )
  var counts = Map<Text, Int>()
  for pixel in grid {
    hit = first_hit(cutting, lens, pixel) else continue
    name = park.parts[hit].exhibit else continue
    top = opaque.last_where(drawn => outline.overlap(drawn.outline, [pixel]))
    if is_of(top, hit, cutting, lens) { counts.get_or_insert(name, 0) += 1 }
  }

  counts
}

test "around the prizes, only opaque paint keeps an exhibit out of sight" {
  set_time_limit(120s)
  jewels = park.verified.prizes.map(prize => prize.jewel)
  var dice = random.new(1), large_views = 0
  for number in 0..200 {
    jewel = jewels[number % jewels.size]
    visitor = Visitor {
      slice: Slice { fine_east: jewel.east * fine },
      north: jewel.north - 76 - dice.below(90),
    }.turned(dice.below(3600))

    viewpoint = Viewpoint {
      visitor,
      bearing: dice.float() * 2.0 - 1.0,
      is_through_eyes: number % 4 > 0,
    }

    composed = compose(viewpoint, jewels, screen)
    for name, count in painted_exhibits(viewpoint, composed) {
      if count * 50 < grid.size { continue }
      expect composed.exhibits_in_sight.has(name)
      large_views += 1
    }
  }

  expect large_views > 150
}

test "a wall that runs far off the screen is in sight" {
  visitor = Visitor {
    slice: Slice { fine_east: -129_000, fine_ana: 29_000, turn: 1902 },
    north: -91,
  }

  viewpoint = Viewpoint { visitor, bearing: 0.7794, is_through_eyes: true }
  expect compose(viewpoint, [], screen).exhibits_in_sight.has("The Thin Court")
}
