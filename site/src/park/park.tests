import random
import ../places { anywhere }
import ../rules/angle { Angle, fine, quarter_turn }
import ../rules/route { Move }
import ../rules/slice { Slice }
import ../rules/space { Hyperbox, Span }
import ../rules/visitor { Visitor, at_gate }

test "there's a prize in each of the five courts" { expect verified.prizes.size == 5 }

test "nothing is in the way of any move of any route, and each ends at home on its prize" {
  for prize in verified.prizes {
    var walker = at_gate
    for move in prize.route {
      unhindered = route.after_move(walker, [], move)
      walker = route.after_move(walker, verified.solids, move)
      expect walker == unhindered
    }

    expect walker == at_gate.walked([], prize.jewel.east, prize.jewel.north)
  }
}

test "without its turns, no route reaches its prize" {
  for prize in verified.prizes {
    flat = prize.route.filter(move => move is not :turn(_))
    expect not route.follow(at_gate, verified.solids, flat).touches(:ball(prize.jewel))
  }
}

fn count_in(name: Str, turn: Angle, ana: Int = 0) -> Int {
  shown = exhibits.first_where(other => other.name == name) else panic("no such exhibit")
  cutting = Slice { fine_east: shown.plot.east * fine, fine_ana: ana * fine, turn }
  cutting.sections(shown.solids()).size
}

test "the sculptures do what their notes say" {
  expect count_in("The Tesseract", 0) == 8 + 12
  expect count_in("The Tesseract", 0, ana: 150) == 8
  expect count_in("The Tesseract", 0, ana: 300) == 8 + 12
  expect count_in("Two Rings", 0) == 12 + 2 and count_in("Two Rings", quarter_turn) == 12 + 2
  expect count_in("The Floating Stone", 0) == 1
    and count_in("The Floating Stone", quarter_turn) == 3
  expect count_in("The Stair", 0) == 1 and count_in("The Stair", quarter_turn) == 7
  expect count_in("The Stray", 0) == 0 and count_in("The Stray", quarter_turn) == 11
  expect count_in("The Pearl", 0) == 1 and count_in("The Pearl", 0, ana: 221) == 0
}

test "the hedge holds her in, whichever way her slice is turned" {
  turn = each(0, 300, 900, 1350, 1800, 2700)
  hedge = grounds.hedge().map(part => part.solid)
  walker = at_gate.turned(turn).walked(hedge, 4000, each(-1000, 6000))
  expect grounds.extent.east.in_fine_units().has(walker.slice.fine_east)
  expect grounds.extent.ana.in_fine_units().has(walker.slice.fine_ana)
  expect grounds.extent.north.has(walker.north)
}

test "the far hedge stops her a long way toward ana" {
  beside = at_gate.turned(quarter_turn).walked(verified.solids, 1400, 0)
  expect beside.slice.fine_ana == 1400 * fine
  expect beside.walked(verified.solids, 0, 7000).north == 6074
}

fn halves(span: Span) -> [Span; 2] {
  [Span(span.low, span.middle()), Span(span.middle(), span.high)]
}

// A piece of this ground that no box stands on, or none if they cover all of it.
fn gap_in(ground: Hyperbox, boxes: [Hyperbox]) -> Hyperbox? {
  if boxes.any(box => box.covers(ground)) { return none }
  longest = max(ground.east.length(), max(ground.north.length(), ground.ana.length()))
  if longest <= 1 { return ground }
  pieces = if ground.east.length() == longest {
    halves(ground.east).map(east => Hyperbox { ..ground, east })
  } else if ground.north.length() == longest {
    halves(ground.north).map(north => Hyperbox { ..ground, north })
  } else {
    halves(ground.ana).map(ana => Hyperbox { ..ground, ana })
  }

  near = boxes.filter(box => box.meets(ground))
  if gap_in(pieces[0], near) is some(gap) { gap } else { gap_in(pieces[1], near) }
}

fn edges(span: Span) -> [Span; 2] {
  [Span(span.low - 1, span.low), Span(span.high, span.high + 1)]
}

// No step is longer than a centimeter, and it's proved that none ends inside a solid.
test "every point of the ground within a step outside the grounds is in the hedge" {
  (east, north, ana) = (grounds.extent.east, grounds.extent.north, grounds.extent.ana)
  whole = Hyperbox {
    east: east.widened(1),
    north: north.widened(1),
    up: Span(0, 0),
    ana: ana.widened(1),
  }

  sides = edges(east).map(edge => Hyperbox { ..whole, east: edge })
    + edges(north).map(edge => Hyperbox { ..whole, north: edge })
    + edges(ana).map(edge => Hyperbox { ..whole, ana: edge })
  boxes = verified.solids.filter_map(solid => if solid is :box(box) { box } else { none })
  for side in sides { expect gap_in(side, boxes) is none }
}

test "from anywhere, at any angle, a walk across the whole park ends inside the hedge" (seed: u32) {
  var dice = random.new(seed)
  hedge = grounds.hedge().map(part => part.solid)
  start = anywhere(edit dice, solids: hedge)
  (across, north) = [(7000, 0), (0, 7100), (7000, 7100)][dice.below(3)]
  (right, forward) = (dice.below(2) * 2 - 1, dice.below(2) * 2 - 1)
  expect grounds.surround(start.walked(hedge, right * across, forward * north))
}

test "every doorstep can be walked to from the gate, and is nearest to its own exhibit" {
  for index, shown in exhibits {
    expect route.follow(at_gate, verified.solids, shown.plot.approach()) == shown.plot.doorstep()
    expect nearest_exhibit(shown.plot.doorstep()) == index
  }
}

test "with a court at her elbow, she can walk along its side and past either corner" {
  beside = at_gate.walked([], -320, 400)
  north = each(600, -400)
  expect beside.walked(verified.solids, 0, north) == beside.walked([], 0, north)
}

test "the building plot is clear for 6 meters each way, and can be walked to" {
  plot = grounds.building_plot
  expect plot.north == 4950 and plot.doorstep() == Visitor { north: 4400 }
  (reach, up) = (Span(-600, 600), Span(0, 1000))
  near = Hyperbox { east: reach, north: Span(4350, 5550), up, ana: reach }
  expect not verified.solids.any(solid => solid.bounds().meets(near))
  expect route.follow(at_gate, verified.solids, plot.approach()) == plot.doorstep()
}

// These figures are from the park before it had the plot, less the 14 bushes and 8 trees there.
test "everything else stands where it always has" {
  boxes = verified.solids.map(solid => solid.bounds())
  expect boxes.size == 732
  expect boxes.sum(box => box.east.low + 3 * box.north.high + 7 * box.ana.low) == 5_319_446
}

test "a walk that cuts only the solids near it ends where one among all the sections does" {
  set_time_limit(120s)
  var dice = random.new(1), stopped = 0
  for solid in verified.solids {
    box = solid.bounds()
    (fine_east, fine_ana) = (box.east.low * fine - dice.below(30_000), box.ana.middle() * fine)
    slice = Slice { fine_east, fine_ana }.turned(dice.below(3600))
    start = Visitor { slice, north: box.north.low + dice.below(box.north.length()) }
    (across, north) = (dice.below(161) - 80, dice.below(161) - 80)
    end = start.footing().walk(slice.sections(verified.solids), across, north)
    expect start.walked(verified.solids, across, north)
      == Visitor { slice: slice.shifted(end.across), north: end.north }
    if end.across != across { stopped += 1 }
  }

  expect stopped > 50
}
