import math { pi }
import random
import ../park/courtyard { thin_court, way_round }
import ../picture/camera { Screen }
import ../places { anywhere }
import ../rules/angle { quarter_turn }
import ../rules/design { Extent }
import ../rules/route
import ../rules/slice { Slice }
import ../rules/space { Span }

pub fn stroll_at(place: Visitor) -> Stroll {
  var strolling = Stroll()
  strolling.go_to(place, [])
  strolling
}

fn run(edit strolling: Stroll, seconds: Int, rate: Int, controls: Controls = Controls {}) {
  for _ in 0..seconds * rate { strolling.advance(1.0 / F64(rate), controls) }
}

test "four quarter turns restore the viewpoint, however the presses and frames fall" (
  gaps: [u8; 4],
) {
  var strolling = stroll_at(at_gate.turned(137).walked([], 90, 20))
  before = strolling.viewpoint
  for gap in gaps {
    strolling.turn_by(quarter_turn)
    strolling.advance(F64(gap) / 1000.0, Controls {})
  }

  expect strolling.viewpoint != before
  run(edit strolling, 5, 10)
  expect strolling.viewpoint == before and not strolling.is_moving()
}

test "held keys walk four meters or turn forty degrees in a second, at any frame rate" {
  rate = each(10, 60, 144, 500)
  var strolling = Stroll()
  run(edit strolling, 1, rate, controls: Controls { right: 1 })
  run(edit strolling, 1, rate, controls: Controls { turn: -1 })
  run(edit strolling, 1, rate)
  expect strolling.viewpoint.visitor == at_gate.walked([], 400, 0).turned(-40 * degree)
}

test "forward is the way that the camera faces" {
  var strolling = Stroll()
  strolling.look_by(-pi / 2.0)
  run(edit strolling, 1, 10, controls: Controls { forward: 1 })
  expect strolling.viewpoint.visitor == at_gate.walked([], -400, 0)
}

test "a walk ends exactly where it was sent" {
  var strolling = Stroll()
  strolling.walk_by(-333, 71)
  run(edit strolling, 2, each(10, 60, 500))
  expect strolling.viewpoint.visitor == at_gate.walked([], -333, 71) and not strolling.is_moving()
}

test "a turn interrupts a walk" {
  var strolling = Stroll()
  strolling.walk_by(1000, 0)
  run(edit strolling, 1, 10)
  strolling.turn_by(quarter_turn)
  run(edit strolling, 3, 10)
  expect strolling.viewpoint.visitor == at_gate.walked([], 400, 0).turned(quarter_turn)
}

test "all over the park, a key or a click walks her up to each solid and no farther" {
  is_by_key = each(false, true)
  var balls_met = 0
  for index, solid in park.verified.solids {
    box = solid.bounds()
    (fine_east, fine_ana) = (box.east.middle() * fine, box.ana.middle() * fine)
    start =
      Visitor { slice: Slice { fine_east, fine_ana }, north: box.north.low - 40 }.turned(index * 70)
    if not grounds.surround(start) or not start.can_stand_among(park.verified.solids) { continue }

    var strolling = stroll_at(start)
    if not is_by_key { strolling.walk_by(0, 120) }
    for _ in 0..3 {
      strolling.advance(0.1, Controls { forward: if is_by_key { 1 } else { 0 } })
    }

    ahead = List.filled_by(121, steps => Visitor { ..start, north: start.north + steps })
    bump = ahead.find_where(walker => walker.touches(solid)) else 121
    expect strolling.viewpoint.visitor == start.walked(park.verified.solids, 0, 120)
    expect strolling.viewpoint.visitor.north < start.north + bump
    if solid is :ball(_) and bump < 121 { balls_met += 1 }
  }

  expect balls_met > 300
}

test "anywhere in the park, keys and clicks ask for the same steps in all eight directions" {
  set_time_limit(120s)
  var dice = random.new(1)
  for _ in 0..1000 {
    start = anywhere(edit dice, turn_step: 15 * degree)
    for way in 0..9 {
      (right, forward) = (way % 3 - 1, way / 3 - 1)
      steps = if right != 0 and forward != 0 { 28 } else { 40 }
      var by_key = stroll_at(start), by_click = stroll_at(start)
      by_key.advance(0.1, Controls { right, forward })
      by_click.walk_by(right * steps, forward * steps)
      by_click.advance(0.1, Controls {})
      end = start.walked(park.verified.solids, right * steps, forward * steps)
      expect by_key.viewpoint.visitor == end and by_click.viewpoint.visitor == end
    }
  }
}

fn refusal_at(place: Visitor) -> Refusal? {
  var strolling = Stroll()
  strolling.go_to(place, park.verified.prizes) catch reason { return reason }
  none
}

test "she can jump to every doorstep, and to any turned place on the way to a prize" {
  for shown in park.exhibits { expect refusal_at(shown.plot.doorstep()) is none }
  for prize in park.verified.prizes {
    var walker = at_gate
    for move in prize.route {
      walker = route.after_move(walker, [], move)
      if walker.slice.turn != 0 { expect refusal_at(walker) is none }
    }

    expect refusal_at(walker) == :in_footprint
  }
}

test "she can jump to just inside each side of the hedge, but not into it or past it" {
  (turn, across, north) =
    each((0, 2500, 0), (0, -2500, 0), (900, 1500, 0), (900, -1500, 0), (0, 0, 6100), (0, 0, -900))
  past = each(-1, 0, 200)
  place =
    at_gate.turned(turn).walked([], across + across.sign() * past, north + north.sign() * past)
  expect refusal_at(place) == if past < 0 { none } else { :nowhere_to_stand }
}

test "a jump ends any walk or turn, and keeps the choice of view" {
  var strolling = Stroll()
  strolling.switch_camera()
  strolling.turn_by(quarter_turn)
  strolling.walk_by(100, 100)
  strolling.go_to(at_gate, [])
  expect strolling.viewpoint.is_through_eyes and not strolling.is_moving()
}

test "four quarter turns either way restore the whole scene, in both views" (turn: Angle) {
  (quarter, screen) = (each(quarter_turn, -quarter_turn), Screen { width: 1280.0, height: 800.0 })
  jewels = park.verified.prizes.map(prize => prize.jewel)
  var strolling = stroll_at(at_gate.turned(turn))
  if each(false, true) { strolling.switch_camera() }
  strolling.advance(0.1, Controls { right: 1, look: 1 })
  strolling.advance(0.1, Controls {})
  before = scene.compose(strolling.viewpoint, jewels, screen)
  for count in 1..=4 {
    strolling.turn_by(quarter)
    run(edit strolling, 2, 10)
    expect (scene.compose(strolling.viewpoint, jewels, screen) == before) == (count == 4)
  }
}

test "a half turn is the same slice, so she can't jump in with a prize at 180° either" {
  expect refusal_at(Visitor { north: 400 }.turned(angle.half_turn)) == :in_footprint
}

// She's stopped by a wall, a low bush, and a bush that's cut in a single point.
test "four quarter turns restore the whole scene while she stands against something" {
  (west, ana, north) = each((0, 0, 224), (0, 1160, 1327), (40, 840, 435))
  (quarter, screen) = (each(quarter_turn, -quarter_turn), Screen { width: 390.0, height: 454.0 })
  var strolling = stroll_at(at_gate.walked([], -west, 0).turned(quarter_turn).walked([], ana, 0))
  if each(false, true) { strolling.switch_camera() }
  run(edit strolling, 4, 10, controls: Controls { forward: 1 })
  expect strolling.viewpoint.visitor.north == north
  before = scene.compose(strolling.viewpoint, [], screen)
  for _ in 0..4 {
    strolling.turn_by(quarter)
    run(edit strolling, 2, 10)
  }

  expect scene.compose(strolling.viewpoint, [], screen) == before
}

test "a slanted walk slides along the front wall, to the west as to the east" {
  across = each(-200, 200)
  var strolling = Stroll()
  strolling.walk_by(across, 400)
  run(edit strolling, 2, each(10, 60))
  end = at_gate.walked([], across, 224)
  expect at_gate.walked(park.verified.solids, across, 400) == end
  expect strolling.viewpoint.visitor == end
}

// From the middle of The Thin Court, she can go 244 cm each way.
test "a click or a key slides her along each wall of a court, either way along it" {
  (right, forward) = (each(-1, 1), each(-1, 1))
  (across, north, end_across, end_north) = each((200, 600, 200, 244), (600, 200, 244, 200))
  middle = Visitor { north: 550 }.turned(each(0, angle.half_turn))
  var by_click = stroll_at(middle), by_key = stroll_at(middle)
  by_click.walk_by(right * across, forward * north)
  run(edit by_click, 2, 60)
  expect by_click.viewpoint.visitor == middle.walked([], right * end_across, forward * end_north)

  // With the key held, she slides on into the corner.
  by_key.look_by(F64(right * across).atan2(F64(forward * north)))
  run(edit by_key, 3, 60, controls: Controls { forward: 1 })
  expect by_key.viewpoint.visitor == middle.walked([], right * 244, forward * 244)
}

fn on_doorstep_of(built: Courtyard) -> Stroll {
  var strolling = stroll_at(doorstep)
  _ = strolling.put_up(built, false)
  strolling
}

test "a built wall stops her for as long as it stands" {
  var strolling = on_doorstep_of(thin_court())
  run(edit strolling, 1, 10, controls: Controls { forward: 1 })
  expect strolling.viewpoint.visitor == Visitor { north: 4624 }
  expect not strolling.put_up(thin_court(edits: [:remove(0)]), false)
  run(edit strolling, 1, 10, controls: Controls { forward: 1 })
  expect strolling.viewpoint.visitor == Visitor { north: 5024 }
}

test "a wall that appears where she stands, even with its very face, sends her to the doorstep" {
  (north, is_in_it) = each((4499, false), (4500, true), (4520, true), (4550, true), (4551, false))
  wall = Extent { east: Span(-100, 100), north: Span(-450, -400), ana: Span(-100, 100) }
  place = Visitor { north }.turned(300)
  var strolling = stroll_at(place)
  expect strolling.put_up(thin_court(edits: [:add(wall)]), false) == is_in_it
  expect strolling.viewpoint.visitor == if is_in_it { doorstep } else { place }
}

test "a prize that appears sends her to the doorstep from within 5 meters, and not from farther" {
  (east, north, ana) = each((1, 0, 0), (0, 1, 0), (0, 0, 1), (1, 1, 1))
  (sign, reach) = (each(-1, 1), each(500, 501))
  slice = Slice { fine_east: sign * east * reach * fine, fine_ana: sign * ana * reach * fine }
  place = Visitor { slice, north: 4950 + sign * north * reach }.turned(450)
  var strolling = stroll_at(place)
  sealed = thin_court().sealed_by(way_round)
  expect not strolling.put_up(sealed, false)
  expect strolling.put_up(sealed, true) == (reach == 500)
  expect strolling.viewpoint.visitor == if reach == 500 { doorstep } else { place }
}

test "she can't jump into a built wall, or in with its prize in a flat slice" {
  (north, turn, refusal): (Int, Int, Refusal?) = each(
    (4660, 0, some(Refusal.nowhere_to_stand)),
    (4800, 0, some(Refusal.in_footprint)),
    (4800, 1800, some(Refusal.in_footprint)),
    (4800, 900, none),
    (4600, 0, none),
  )
  sealed = thin_court().sealed_by(way_round)
  prize = sealed.prize() else panic("it's sealed")
  var strolling = on_doorstep_of(sealed), found: Refusal? = none
  strolling.go_to(Visitor { north }.turned(turn), [prize]) catch reason { found = reason }
  expect found == refusal
}

// A copy of The Thin Court with one to four more walls anywhere, if its way in still works.
fn with_annexes(edit dice: random.Rng) -> Courtyard? {
  annexes = courtyard.jumble(edit dice).design.walls[..1 + dice.below(4)]
  thin_court(edits: annexes.map(wall => :add(wall.extent))).sealed_by(way_round) catch _ { none }
}

// It's at, just short of or just past one of these ends.
fn around_any(ends: [Int], edit dice: random.Rng) -> Int {
  ends[dice.below(ends.size)] + dice.below(3) - 1
}

test "a jump is refused just within the rectangle around all the built walls, while the prize is left" {
  set_time_limit(120s)
  var dice = random.new(3), refusals = List<Refusal?>()
  for _ in 0..100 {
    sealed = with_annexes(edit dice) else continue
    prize = sealed.prize() else panic("it's sealed")
    boxes = sealed.parts().map(part => part.solid.bounds())
    easts = boxes.flat_map(box => [box.east.low * fine, box.east.high * fine]).sorted()
    norths = boxes.flat_map(box => [box.north.low, box.north.high]).sorted()
    var strolling = on_doorstep_of(sealed)
    for _ in 0..60 {
      (fine_east, north) = (around_any(easts, edit dice), around_any(norths, edit dice))
      fine_ana = around_any([-50 * fine, 0, 50 * fine], edit dice)
      (turn, is_left) = ([0, 0, 1800, 1, 900][dice.below(5)], dice.below(5) > 0)
      place = Visitor { slice: Slice { fine_east, fine_ana }, north }.turned(turn)
      is_within = easts[0] <= fine_east <= easts[easts.size - 1]
        and norths[0] <= north <= norths[norths.size - 1]
        and fine_ana.abs() <= 50 * fine

      var found: Refusal? = none
      strolling.go_to(place, [prize].filter(_ => is_left)) catch reason { found = reason }
      refusals.push(found)
      if not place.can_stand_among(sealed.solids) {
        expect found == :nowhere_to_stand
      } else {
        expect found
          == if is_left and is_within and turn % 1800 == 0 { :in_footprint } else { none }
      }
    }
  }

  for kind in [some(Refusal.nowhere_to_stand), some(Refusal.in_footprint), none] {
    expect refusals.count(found => found == kind) > 200
  }
}

test "in each of the five, there's nothing but wall between the prize's room and its footprint" {
  prize = park.verified.prizes[each(0..5)]
  (ana, turn) = (each(-50, 0, 50), each(0, angle.half_turn))
  for way in 0..9 {
    for reach in 250..=460 {
      (east, north) =
        (prize.jewel.east + (way % 3 - 1) * reach, prize.jewel.north + (way / 3 - 1) * reach)
      place = Visitor {
        slice: Slice { fine_east: east * fine, fine_ana: ana * fine },
        north,
      }.turned(turn)

      if prize.footprint_bars(place)
          != (prize.room.east.has(east) and prize.room.north.has(north)) {
        expect not place.can_stand_among(park.verified.solids)
      }
    }
  }
}
