import random
import ../park/courtyard { doorstep, jumble, lid, thin_court, way_round }
import ../park/park
import ../places { anywhere }
import ./attempt { least_frame_ms, route_of, trying, wander }
import ./stroll { stroll_at }

fn place(east: Int, north: Int, ana: Int, turn: Int = 0) -> Visitor {
  Visitor { slice: Slice { fine_east: east * fine, fine_ana: ana * fine }, north }.turned(turn)
}

// Runs it to its end, which has to come within ten seconds. No frame changes her east or north.
fn come_back(
  edit strolling: Stroll,
  rate: Int = 60,
  prizes_left: [Prize] = park.verified.prizes,
) -> Progress {
  start = strolling.viewpoint.visitor
  for _ in 0..10 * rate {
    progress = advance(edit strolling, 1.0 / F64(rate), prizes_left)
    here = strolling.viewpoint.visitor
    expect here.slice.fine_east == start.slice.fine_east and here.north == start.north
    if progress != :under_way { return progress }
  }

  panic("it took over ten seconds")
}

// A meter east of the gate, the ground is open from one to the other.
test "she comes back from either hedge, at any angle and frame rate" {
  (ana, turn) = (each(-1474, 1474), each(0, 1, 900, 1799, 1800, 1801, 2700, 3599))
  var strolling = stroll_at(place(100, 0, ana, turn: turn))
  expect come_back(edit strolling, rate: each(10, 60, 144, 1000)) == :arrived
  expect strolling.viewpoint.visitor == place(100, 0, 0)
}

test "she jumps past the bush that's 9 meters kata of the gate" {
  var strolling = stroll_at(place(0, 0, -1474))
  expect come_back(edit strolling) == :jumped and strolling.viewpoint.visitor == place(0, 0, 0)
}

test "within a centimeter of 0 ana, she only turns" (turn: angle.Angle) {
  start = Visitor { slice: Slice { fine_east: 282_800, fine_ana: each(-999, 0, 999) } }
  var strolling = stroll_at(start.turned(turn))
  expect come_back(edit strolling) == :arrived and strolling.viewpoint.visitor == start
}

test "from anywhere in the park, she gets back wherever a jump may land" {
  set_time_limit(120s)
  var dice = random.new(2), ends = List<Progress>()
  for _ in 0..1500 {
    start = anywhere(edit dice, grain: 1)
    var strolling = stroll_at(start)
    strolling.look_by(2.0)
    strolling.switch_camera()
    ends.push(come_back(edit strolling, rate: 10))

    end = strolling.viewpoint.visitor
    below = Visitor { ..start, slice: Slice { fine_east: start.slice.fine_east } }
    if below.can_stand_among(park.verified.solids)
        and not park.verified.prizes.any(prize => prize.footprint_bars(below)) {
      expect end.slice.fine_ana.abs() < fine and end.slice.turn == 0
    }

    expect strolling.viewpoint.is_through_eyes and strolling.viewpoint.bearing == 2.0
  }

  for kind in [
    Progress.arrived,
    :jumped,
    :cannot_jump(:nowhere_to_stand),
    :cannot_jump(:in_footprint),
  ] {
    expect ends.count(end => end == kind) > 10
  }
}

test "a wall that stands at 0 ana stops her, in the slice where she sees it" {
  var strolling = stroll_at(place(0, 265, 1200))
  expect come_back(edit strolling) == :cannot_jump(:nowhere_to_stand)
  expect strolling.viewpoint.visitor == place(0, 265, 156, turn: 900)
}

test "The Cup's fifth wall keeps her from its prize, and its open side doesn't" {
  (ana, is_taken, progress, end) = each(
    (340, false, Progress.cannot_jump(:in_footprint), place(-1100, 1650, 306, turn: 900)),
    (340, true, Progress.jumped, place(-1100, 1650, 0)),
    (-340, false, Progress.arrived, place(-1100, 1650, 0)),
  )
  var strolling = stroll_at(place(-1100, 1650, ana))
  prizes_left = park.verified.prizes.filter(_ => not is_taken)
  expect come_back(edit strolling, prizes_left: prizes_left) == progress
  expect strolling.viewpoint.visitor == end
}

test "in an attempt, a lid stops her and the attempt goes on" {
  var strolling = trying(thin_court(edits: [:add(lid)]))
  for move in way_round[..3] { strolling.make(move) }
  expect come_back(edit strolling) == :must_walk
  expect strolling.viewpoint.visitor == place(0, 4960, 186, turn: 900)
  expect strolling.built.sealed_by(route_of(strolling)) fails courtyard.Refusal.not_reached
}

test "wherever she has wandered in an attempt, her route leads to where it leaves her" (seed: u32) {
  set_time_limit(120s)
  var dice = random.new(seed)
  var strolling = trying(jumble(edit dice))
  wander(edit strolling, edit dice)
  progress = come_back(edit strolling, rate: [10, 60, 100][dice.below(3)])
  expect progress is :arrived | :must_walk
  expect route.follow(doorstep, strolling.built.solids, route_of(strolling))
    == strolling.viewpoint.visitor
}

test "it adds just its turns and its walk to a route" {
  var strolling = trying(thin_court())
  for move in [Move.turn(450), :across(400)] { strolling.make(move) }
  expect come_back(edit strolling, rate: each(10, 60, 100)) == :arrived
  expect route_of(strolling) == [:turn(450), :across(400), :turn(450), :across(-282), :turn(-900)]
}

test "it stops short of an attempt's limit of 1 km" {
  set_time_limit(120s)
  (ana, progress) = each((200, Progress.arrived), (240, Progress.at_limit))
  var strolling = trying(thin_court())
  for lap in 0..498 {
    strolling.make(:across(if lap % 2 == 0 { 200 } else { -200 }))
  }

  for move in [Move.turn(900), :across(ana)] { strolling.make(move) }
  expect come_back(edit strolling, rate: 10) == progress
  expect route_of(strolling).sum(move => move.centimeters()) == 100_000
}

test "it stops short of an attempt's limit of 25,000 moves" {
  set_time_limit(120s)
  (size, progress) = each((24_997, Progress.arrived), (24_999, :at_limit), (25_000, :at_limit))
  var strolling = trying(thin_court())
  for move in [Move.turn(900), :across(240)] { strolling.make(move) }
  for lap in 2..size {
    strolling.make(:north(if lap % 2 == 0 { 1 } else { -1 }))
  }

  expect route_of(strolling).size == size
  expect come_back(edit strolling) == progress and route_of(strolling).size <= 25_000
}

// Its steps are rounded to whole centimeters, and some frames round up.
test "it's no faster than her fastest walk, so two minutes of movement still fit the limit" {
  seconds = (least_frame_ms + each(0.0, 1.25, 3.75, 6.7, 90.0)) / 1000.0
  steps = next_move(place(0, 0, 1000, turn: 900), seconds)?.centimeters() else panic("she walks")
  expect F64(steps) / seconds <= 450.0
}
