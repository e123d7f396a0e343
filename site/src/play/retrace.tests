import random
import ../park/courtyard { doorstep, jewel, jumble, thin_court, way_round }
import ./attempt { route_of, trying, wander }
import ../rules/design
import ../rules/space

test "the guide ends just where she did, however she went and at any frame rate" (seed: u32) {
  set_time_limit(120s)
  var dice = random.new(seed)
  built = jumble(edit dice)
  var her = trying(built), led = trying(built)
  wander(edit her, edit dice)
  var guide = Retrace(route_of(her))
  seconds = 1.0 / [10.0, 60.0, 144.0][dice.below(3)]
  while guide.advance(edit led, seconds) {}
  expect led.viewpoint.visitor == her.viewpoint.visitor
}

test "a long slanted walk past a corner is followed exactly too" {
  for across in 280..380 {
    moves: List<Move> = [:slant(across, 230), :north(300)]
    var led = trying(thin_court()), guide = Retrace(moves)
    while guide.advance(edit led, 1.0 / 60.0) {}
    expect led.viewpoint.visitor == route.follow(doorstep, led.built.solids, moves)
  }
}

// The last move of the second route carries on into a wall that's just past the prize.
test "the guide goes at her own pace, and there's a frame in which she steps up to the prize" {
  rate = each(10, 60, 500)
  behind = design.Extent {
    east: space.Span(-90, 90),
    north: space.Span(-90, 90),
    ana: space.Span(-90, -80),
  }

  (built, last) = each((thin_court(), -240), (thin_court(edits: [:add(behind)]), -400))
  moves = built.sealed_by(way_round[..3] + [:across(last)]).seal?.route else panic("it's sealed")
  var led = trying(built), guide = Retrace(moves), frames = 0, has_taken = false, is_on = true
  while is_on {
    is_on = guide.advance(edit led, 1.0 / F64(rate))
    frames += 1
    if led.viewpoint.pose.walked > 0.0 and led.viewpoint.visitor.touches(:ball(jewel)) {
      has_taken = true
    }
  }

  // That's a second to turn, and a second for each four meters.
  expect has_taken and (frames - rate * (1200 - last) / 400).abs() <= 1
}
