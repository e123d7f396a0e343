import random
import ../park/courtyard { Courtyard, jumble, thin_court, way_round }
import ../rules/angle { quarter_turn }
import ./stroll { Controls, Stroll }
import ../rules/design

pub fn trying(built: Courtyard) -> Stroll {
  var strolling = Stroll()
  _ = strolling.put_up(built, false)
  strolling.start_attempt()
  strolling
}

pub fn route_of(strolling: Stroll) -> List<Move> {
  strolling.attempt?.route else panic("she's making an attempt")
}

// She holds keys, clicks, turns and looks at random, with frames of uneven length.
pub fn wander(edit strolling: Stroll, edit dice: random.Rng) {
  for _ in 0..20 {
    var controls = Controls {}
    match dice.below(5) {
      0 => strolling.walk_by(dice.below(801) - 400, dice.below(801) - 300)
      1 => strolling.turn_by(dice.below(1801) - 900)
      else => controls = Controls {
        right: dice.below(3) - 1,
        forward: dice.below(3) - 1,
        turn: dice.below(3) - 1,
        look: dice.below(3) - 1,
      }
    }

    longest = [0.0, 0.01, 0.09][dice.below(3)]
    for _ in 0..dice.below(40) { strolling.advance(0.01 + dice.float() * longest, controls) }
  }
}

test "whatever she does, her route leads to just where she is" (seed: u32) {
  var dice = random.new(seed)
  var strolling = trying(jumble(edit dice))
  wander(edit strolling, edit dice)
  expect route.follow(doorstep, strolling.built.solids, route_of(strolling))
    == strolling.viewpoint.visitor
}

test "the way round is four moves at any frame rate, and standing still adds none" {
  seconds = 1.0 / each(10.0, 60.0, 100.0)
  var strolling = trying(thin_court())
  for move in way_round {
    if move is :turn(amount) { strolling.turn_by(amount) }
    strolling.walk_by(move.steps().0, move.steps().1)
    for _ in 0..300 { strolling.advance(seconds, Controls {}) }
  }

  expect route_of(strolling) == way_round
}

test "a slanted walk is noted in pieces of about 40 cm, and going back isn't joined to going out" {
  var strolling = trying(thin_court())
  for (across, north) in [(400, 130), (0, 50), (0, -50)] {
    strolling.walk_by(across, north)
    for _ in 0..200 { strolling.advance(0.01, Controls {}) }
  }

  expect 12 <= route_of(strolling).size <= 14 and route_of(strolling).last() == :north(-50)
}

// Turning as she walks makes two moves in every frame, and the shortest frames round up the most.
test "two minutes of the busiest movement are within the limit" {
  set_time_limit(120s)
  (is_turning, frame_ms) = (each(false, true), least_frame_ms + each(0.0, 2.4, 6.7))
  var strolling = trying(Courtyard(design.blank))
  for frame in 0..(120_000.0 / frame_ms).ceil().to_int_clamped() {
    way = 1 - frame / 50 % 2 * 2
    if is_turning {
      strolling.turn_by(way * quarter_turn)
      strolling.advance(frame_ms / 1000.0, Controls { right: way, forward: way })
    } else {
      strolling.walk_by(way * 1000, way * 1000)
      strolling.advance(frame_ms / 1000.0, Controls {})
    }
  }

  expect not route.is_too_long(route_of(strolling))
  expect route_of(strolling).sum(move => move.centimeters()) > 60_000
  if is_turning and frame_ms == least_frame_ms { expect route_of(strolling).size > 23_000 }
}

test "a jump, a change to the courtyard or giving up ends an attempt, and a refused jump doesn't" {
  var strolling = trying(thin_court())
  strolling.go_to(Visitor { north: 4660 }, []) catch _ {}
  _ = strolling.put_up(thin_court(), false)
  expect strolling.attempt is not none
  match each(0..4) {
    0 => strolling.go_to(doorstep, [])
    1 => _ = strolling.put_up(thin_court(edits: [:add(courtyard.lid)]), false)
    2 => _ = strolling.put_up(thin_court(edits: [:rename("Mine")]), false)
    else => strolling.give_up()
  }

  expect strolling.attempt is none
}
