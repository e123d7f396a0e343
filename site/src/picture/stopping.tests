// Whatever stops her as she walks forward has to show, clear of the panels.
import math { tau }
import random
import test_tabs { BoundingBox, css }
import ../helpers { canvas, enter_park }
import ../park/courtyard { jumble }
import ../park/grounds
import ../park/park
import ../places { grazing }
import ../rules/angle { fine }
import ../rules/slice { Slice }
import ../rules/space { Solid }
import ../rules/visitor { Visitor }
import ../rules/walking { elbow_room }
import ./camera { Screen }
import ./outline { Frame }
import ./scene { Viewpoint }
import ./spotting
import ./vector { Vector }

// A window, the size of the canvas in it, and a part of that which no panel covers.
data Layout { window: (Int, Int), screen: Screen, clear: Frame }

fn layout(window: (Int, Int), screen: (F64, F64), left: F64, right: F64, bottom: F64) -> Layout {
  Layout {
    window,
    screen: Screen { width: screen.0, height: screen.1 },
    clear: Frame { left, top: 0.0, right, bottom },
  }
}

const layouts = [
  layout((1280, 800), (1280.0, 800.0), 370.0, 980.0, 750.0),
  layout((900, 560), (900.0, 560.0), 370.0, 600.0, 465.0),
  layout((390, 800), (390.0, 454.0), 0.0, 390.0, 400.0),
  layout((360, 570), (360.0, 224.0), 0.0, 360.0, 172.0),
  layout((800, 380), (432.0, 380.0), 0.0, 432.0, 328.0),
]

test "those are the page's layouts" with test_tabs {
  set_time_limit(120s)
  tab = enter_park()
  tab.press("v")
  for chosen in layouts {
    tab.resize(chosen.window.0, chosen.window.1)
    (box, clear) = (tab.bounding_box(canvas()), chosen.clear)
    expect Screen { width: box.width.round(), height: box.height.round() } == chosen.screen
    area = BoundingBox {
      x: box.x + clear.left,
      y: box.y + clear.top,
      width: clear.right - clear.left,
      height: clear.bottom - clear.top,
    }

    expect not tab.bounding_boxes(css(".panel, .hints")).any(panel => panel.overlaps(area))
  }
}

// For each step forward that's refused, across or north, the parts that are in its way.
fn obstacles(
  visitor: Visitor,
  bearing: F64,
  solids: [Solid] = park.verified.solids,
) -> List<List<Int>> {
  way = Vector.toward(bearing) * 100.0
  (across, north) = (way.across.to_int_clamped().sign(), way.north.to_int_clamped().sign())
  numbers = List.filled_by(solids.size, index => index)
  near = numbers.filter(index => visitor.touches(solids[index], reach: elbow_room + 1))
  var room = elbow_room
  while near.any(index => visitor.touches(solids[index], reach: room)) { room -= 1 }
  [visitor.walked([], across, 0), visitor.walked([], 0, north)]
    .map(next => near.filter(index => next.touches(solids[index], reach: room)))
    .filter(in_the_way => not in_the_way.is_empty())
}

// Half of these slices only graze the solid, and leave as little as a point or a line of it.
fn slice_through(solid: Solid, edit dice: random.Rng) -> Slice {
  if dice.below(2) == 1 { return grazing(solid, [0, 1, 30, 1000][dice.below(4)]) }
  box = solid.bounds()
  fine_east = (box.east.low + dice.below(box.east.length() + 1)) * fine
  fine_ana = (box.ana.low + dice.below(box.ana.length() + 1)) * fine
  Slice { fine_east, fine_ana }.turned(dice.below(3600))
}

// She walks until she meets the solid, head on or with a shoulder. Then she may turn her slice,
// which can leave it inside her elbow room.
pub fn bump_into(solid: Solid, bearing: F64, edit dice: random.Rng) -> Visitor? {
  cutting = slice_through(solid, edit dice)
  bounds = (try cutting.cut(solid)).bounds()
  (across, north) = (bounds.across.widened(elbow_room), bounds.north.widened(elbow_room))
  target = Vector(
    across.low + dice.below(across.length() + 1),
    north.low + dice.below(north.length() + 1),
    0,
  )

  var visitor = Visitor {}
  for distance in reverse 0..700 {
    place = target - Vector.toward(bearing) * F64(distance)
    visitor = Visitor {
      slice: cutting.shifted(place.across.round().to_int_clamped()),
      north: place.north.round().to_int_clamped(),
    }

    if visitor.touches(solid, reach: elbow_room + 1) { break }
  }

  if not grounds.surround(visitor) or not visitor.can_stand_among(park.verified.solids) {
    return none
  }

  if dice.below(4) == 0 { visitor.turned(dice.below(3600)) } else { visitor }
}

// Returns how many times she was stopped.
fn expect_obstacles_to_show(seed: u32, tries: Int, is_through_eyes: Bool) -> Int {
  var dice = random.new(seed), stops = 0
  low = park.verified.solids.filter(solid => solid.bounds().up.low <= walking.body_height)
  kinds = [low.filter(solid => solid is :ball(_)), low.filter(solid => solid is :box(_))]
  for _ in 0..tries {
    solids = kinds[dice.below(2)]
    bearing = if dice.below(2) == 0 { F64(dice.below(4)) * tau / 4.0 } else { dice.float() * tau }
    visitor = bump_into(solids[dice.below(solids.size)], bearing, edit dice) else continue
    viewpoint = Viewpoint { visitor, bearing, is_through_eyes }
    chosen = layouts[dice.below(layouts.size)]
    for parts in obstacles(visitor, bearing) {
      expect not spotting.pixels_of(parts, viewpoint, chosen.screen, chosen.clear).is_empty()
      stops += 1
    }
  }

  stops
}

test "through her eyes, whatever stops her is drawn clear of the panels" {
  set_time_limit(180s)
  expect expect_obstacles_to_show(1, 3000, true) > 1500
}

test "from above, whatever stops her is drawn clear of the panels" {
  set_time_limit(180s)
  expect expect_obstacles_to_show(2, 3000, false) > 1500
}

test "in both views, a built wall that stops her is drawn clear of the panels" {
  set_time_limit(180s)
  var dice = random.new(4), stops = 0
  for number in 0..1000 {
    built = jumble(edit dice)
    (wall, bearing) = (built.parts()[dice.below(24)].solid, dice.float() * tau)
    visitor = bump_into(wall, bearing, edit dice) else continue
    if not visitor.can_stand_among(built.solids) { continue }
    viewpoint = Viewpoint { visitor, bearing, is_through_eyes: number % 3 == 0 }
    chosen = layouts[dice.below(layouts.size)]
    for parts in obstacles(visitor, bearing, solids: built.solids) {
      shown =
        spotting.pixels_of(parts, viewpoint, chosen.screen, chosen.clear, built: built.parts())
      expect not shown.is_empty()
      stops += 1
    }
  }

  expect stops > 500
}

// A longer search found these.
test "a sliver that stops her isn't painted over by the box beside it" {
  (fine_east, fine_ana, turn, north, bearing) = each(
    (1200073, 330843, 1662, 737, 5.47),
    (-214140, 155859, 450, 2606, 3.08),
    (1208032, 257032, 450, 349, 0.69),
    (-1417675, 232324, 450, 1976, 3.14),
  )
  visitor = Visitor { slice: Slice { fine_east, fine_ana }.turned(turn), north }
  viewpoint = Viewpoint { visitor, bearing, is_through_eyes: each(false, true) }
  expect not obstacles(visitor, bearing).is_empty()
  for chosen in layouts {
    for parts in obstacles(visitor, bearing) {
      expect not spotting.pixels_of(parts, viewpoint, chosen.screen, chosen.clear).is_empty()
    }
  }
}

// She's on open ground, at a wall, and at a bush that's 55 cm high.
test "from above, nothing is added to the picture unless what she's up against is hidden" {
  (ana, north) = each((0, 0), (0, 224), (1160, 1327))
  visitor = Visitor { slice: Slice { fine_ana: ana * fine, turn: 900 }, north }
  for chosen in layouts {
    expect scene.compose(Viewpoint { visitor }, [], chosen.screen).foremost.is_empty()
  }
}
