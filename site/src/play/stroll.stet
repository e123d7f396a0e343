// Spreads the visitor's walks and turns over time.
import math { tau }
import ../park/courtyard { Courtyard, doorstep }
import ../park/grounds
import ../park/park
import ../picture/figure { Pose }
import ../picture/scene { Viewpoint }
import ../picture/vector { Vector }
import ../rules/angle { Angle, degree, fine }
import ../rules/design
import ../rules/route { Move }
import ../rules/visitor { Visitor, at_gate }
import ../rules/world { Prize }
import ./attempt { Attempt }

// The keys that are held. Each is -1, 0 or 1.
pub data Controls { right: Int = 0, forward: Int = 0, turn: Int = 0, look: Int = 0 }

pub fn Controls.moves_her(self) -> Bool { @right != 0 or @forward != 0 or @turn != 0 }

// Each of these is for one second.
pub const walking_centimeters = 400.0
const held_turn_degrees = 40.0
pub const fastest_turn_degrees = 90.0
const look_radians = 1.6

pub type Stroll {
  pub readonly viewpoint: Viewpoint,

  // What stands on the building plot, and her way so far if she's trying to seal it.
  pub readonly built: Courtyard,
  pub readonly attempt: Attempt? = none,

  // What she has been asked to do, and hasn't done yet.
  turn_left: Int = 0,
  across_left: Int = 0,
  north_left: Int = 0,

  // The parts of a degree and of a centimeter that held keys carry over to the next frame.
  spare_degrees: F64 = 0.0,
  spare_walk: Vector = Vector {},
}
  // However she got where she is, and whatever has been built since, she isn't inside anything.
  claim not @viewpoint.visitor.is_in_any(@built.solids)

  // Only steps and jumps move her.
  claim every method except [
    advance,
    make,
    take_steps,
    go_to,
    go_to_doorstep,
    put_up,
    start_attempt,
  ] { @viewpoint.visitor.stands_with(old @viewpoint.visitor) }

  // A prize that shuts her out goes on doing so for as long as her slice is flat.
  claim every method except [go_to] {
    every prize in park.verified.prizes {
      if prize.room_shuts_out(old @viewpoint.visitor) and @viewpoint.visitor.slice.is_flat() {
        prize.room_shuts_out(@viewpoint.visitor)
      }
    }
  }

  // So does a built courtyard's, for as long as that stands.
  claim every method except [go_to, put_up] {
    if @built.prize() is some(prize)
        and prize.room_shuts_out(old @viewpoint.visitor)
        and @viewpoint.visitor.slice.is_flat() {
      prize.room_shuts_out(@viewpoint.visitor)
    }
  }

  claim every method except [put_up] { @built == old @built }

pub type Refusal = nowhere_to_stand | in_footprint

pub fn Stroll.new() -> Stroll {
  claim every prize in park.verified.prizes { prize.room_shuts_out(result.viewpoint.visitor) }

  built = Courtyard(design.blank)
  if not at_gate.can_stand_among(built.solids) { panic("the gate is blocked") }
  Stroll { viewpoint: Viewpoint { visitor: at_gate }, built }
}

// Jumps to a place, which may have come from the browser's storage and so isn't trusted.
pub fn Stroll.go_to(edit self, place: Visitor, prizes_left: [Prize]) {
  spec can_stand = grounds.surround(place) and not place.is_in_any(old @built.solids)
  spec is_unbarred = every prize in prizes_left { not prize.footprint_bars(place) }
  claim succeeds == (can_stand and is_unbarred)
  claim if fails { identical(self, old self) } else { @viewpoint.visitor == place }
  claim if succeeds { @attempt is none }

  // No flat jump lands in a prize's room, or among a built courtyard's walls, however they're laid
  // out.
  claim if succeeds and place.slice.is_flat() {
    every prize in prizes_left { prize.room_shuts_out(place) }
  }

  claim if succeeds and @built.prize() is some(prize) and prizes_left.has(prize) {
    not (place.slice.is_flat()
      and place.slice.fine_ana.abs() <= 50 * fine
      and @built.takes_up(place))
  }

  if not grounds.surround(place) or not place.can_stand_among(@built.solids) {
    fail Refusal.nowhere_to_stand
  }

  if prizes_left.any(prize => prize.footprint_bars(place)) { fail Refusal.in_footprint }
  is_through_eyes = @viewpoint.is_through_eyes
  self = Stroll { viewpoint: Viewpoint { visitor: place, is_through_eyes }, built: @built }
}

// Puts a courtyard on the plot. Returns true if she had to go to the doorstep.
pub fn Stroll.put_up(edit self, take next: Courtyard, has_new_prize: Bool) -> Bool {
  spec start = old @viewpoint.visitor
  claim @built == old next
  claim result
    == (start.is_in_any(@built.solids) or (has_new_prize and courtyard.has_on_plot(start)))
  claim @viewpoint.visitor == if result { doorstep } else { start }

  // No prize appears with her shut in beside it.
  claim if has_new_prize and @built.prize() is some(prize) {
    not prize.footprint_bars(@viewpoint.visitor)
  }

  claim if @built != old @built { @attempt is none }

  here = @viewpoint.visitor
  must_move =
    not here.can_stand_among(next.solids) or (has_new_prize and courtyard.has_on_plot(here))
  if must_move { @go_to_doorstep() }
  if next != @built { @attempt = none }
  @built = next
  must_move
}

fn Stroll.go_to_doorstep(edit self) {
  @go_to(doorstep, park.verified.prizes) catch _ { panic("nothing can be built on the doorstep") }
}

pub fn Stroll.start_attempt(edit self) {
  @go_to_doorstep()
  @attempt = Attempt()
}

pub fn Stroll.give_up(edit self) { @attempt = none }

fn Stroll.note(edit self, move: Move) {
  if edit @attempt is some(trying) { trying.add(move, @viewpoint.visitor, @built.solids) }
}

pub fn Stroll.is_moving(self) -> Bool {
  @turn_left != 0 or @across_left != 0 or @north_left != 0 or @viewpoint.pose.walked != 0.0
}

// The angle at which the slice will come to rest.
pub fn Stroll.goal(self) -> Angle { angle.turned(@viewpoint.visitor.slice.turn, @turn_left) }

// This adds to any turn that's under way, so quick presses lose nothing. It ends a walk, whose
// destination is about to leave the slice.
pub fn Stroll.turn_by(edit self, amount: Int) {
  claim @goal() == angle.turned(old @goal(), amount)
  claim identical(@viewpoint, old @viewpoint) and @across_left == 0 and @north_left == 0

  @turn_left += amount
  @stop_walking()
}

pub fn Stroll.turn_to(edit self, goal: Angle) {
  claim @goal() == goal

  @turn_left = angle.shortest_turn(@viewpoint.visitor.slice.turn, goal)
  @stop_walking()
}

pub fn Stroll.walk_by(edit self, across: Int, north: Int) {
  (@across_left, @north_left) = (across, north)
}

// A turn that's under way goes on to its end.
pub fn Stroll.stop_walking(edit self) { (@across_left, @north_left) = (0, 0) }

pub fn Stroll.stop_moving(edit self) {
  @turn_left = 0
  @stop_walking()
}

pub fn Stroll.look_by(edit self, radians: F64) {
  @viewpoint.bearing = (@viewpoint.bearing + radians).floor_mod(tau)
}

pub fn Stroll.switch_camera(edit self) {
  @viewpoint.is_through_eyes = not @viewpoint.is_through_eyes
}

pub fn Stroll.advance(edit self, seconds: F64, controls: Controls) {
  // A frame is a turn, and then one walk among all of the park's solids.
  spec start = old @viewpoint
  claim any Stroll.take_steps(across: across, north: north) returned _ {
    after_turn = start.visitor.at_angle_of(@viewpoint.visitor)
    @viewpoint.visitor == after_turn.walked(@built.solids, across, north)
  }

  // Left alone, a turn comes nearer to its end, and nothing in the view changes but the angle.
  claim if controls == Controls {} and old @across_left == 0 and old @north_left == 0 {
    visitor = start.visitor.at_angle_of(@viewpoint.visitor)
    identical(@viewpoint, Viewpoint { ..start, visitor, pose: Pose { ..start.pose, walked: 0.0 } })
      and @goal() == old @goal()
      and @turn_left.abs() <= max((old @turn_left).abs() - 1, 0)
      and @across_left == 0
      and @north_left == 0
  }

  @keep_looking(seconds, controls)
  if controls.turn != 0 { @hold_turn(F64(controls.turn) * held_turn_degrees * seconds) }
  @keep_turning(seconds)

  distance = walking_centimeters * seconds
  (across, north) = if controls.right != 0 or controls.forward != 0 {
    @steer(controls, distance)
  } else {
    @keep_walking(distance)
  }

  @take_steps(across, north)
}

pub fn Stroll.keep_looking(edit self, seconds: F64, controls: Controls) {
  if controls.look != 0 { @look_by(F64(controls.look) * look_radians * seconds) }
}

// Makes one move of a route at once.
pub fn Stroll.make(edit self, move: Move) {
  claim @viewpoint.visitor == route.after_move(old @viewpoint.visitor, @built.solids, move)
  claim (@attempt is none) == (old @attempt is none)
  claim if old @attempt is some(before) and before.has_room_for(move) {
    @attempt is some(after) and not route.is_too_long(after.route)
  }

  if move is :turn(amount) {
    @turn_at_once(amount)
    @viewpoint.pose.walked = 0.0
  } else {
    @take_steps(move.steps().0, move.steps().1)
  }
}

// A held key turns by whole degrees, so that it's easy to stop on a round number.
fn Stroll.hold_turn(edit self, degrees: F64) {
  wanted = @spare_degrees + degrees
  @turn_by(whole(wanted) * degree)
  @spare_degrees = wanted - F64(whole(wanted))
}

// A turn slows down as it ends, and speeds up if more than a quarter is waiting.
fn Stroll.keep_turning(edit self, seconds: F64) {
  claim @goal() == old @goal()

  if @turn_left == 0 { return }
  left = F64(@turn_left.abs())
  speed = max(left, min(left * 9.0, fastest_turn_degrees * F64(degree)))
  amount = @turn_left.sign() * whole(speed * seconds).clamp(1, @turn_left.abs())
  @turn_at_once(amount)
  @turn_left -= amount
}

fn Stroll.turn_at_once(edit self, amount: Int) {
  @viewpoint.visitor = @viewpoint.visitor.turned(amount)
  @note(:turn(amount))
}

// These two return the steps across and north that she tries in this frame.
fn Stroll.steer(edit self, controls: Controls, distance: F64) -> (Int, Int) {
  bearing = @viewpoint.bearing + F64(controls.right).atan2(F64(controls.forward))
  wanted = @spare_walk + Vector.toward(bearing) * distance
  (across, north) = (whole(wanted.across), whole(wanted.north))
  @spare_walk = wanted - Vector(across, north, 0)
  @stop_walking()
  (across, north)
}

fn Stroll.keep_walking(edit self, distance: F64) -> (Int, Int) {
  if @across_left == 0 and @north_left == 0 { return (0, 0) }
  share = min(max(distance, 1.0) / Vector(@across_left, @north_left, 0).length(), 1.0)
  (across, north) = (whole(F64(@across_left) * share), whole(F64(@north_left) * share))
  @walk_by(@across_left - across, @north_left - north)
  (across, north)
}

fn Stroll.take_steps(edit self, across: Int, north: Int) {
  claim @viewpoint.visitor == (old @viewpoint.visitor).walked(@built.solids, across, north)

  before = @viewpoint.visitor
  @viewpoint.visitor = before.walked(@built.solids, across, north)
  prove every prize in park.verified.prizes {
    if prize.room_shuts_out(before) { prize.room_shuts_out(@viewpoint.visitor) }
  } by {
    // Built walls take nothing from the five courtyards' own.
    world.walls_guard(park.verified, prize, @built.solids)
    world.walk_stays_out(prize, @built.solids, before, across, north)
  }

  proof {
    if @built.prize() is some(prize) and prize.room_shuts_out(before) {
      courtyard.walls_guard_its_prize(@built, prize)
      world.walk_stays_out(prize, @built.solids, before, across, north)
    }
  }

  @note(Move.walk(across, north))
  if @viewpoint.visitor == before {
    @viewpoint.pose.walked = 0.0
  } else {
    @viewpoint.pose.facing = F64(across).atan2(F64(north))
    @viewpoint.pose.walked += Vector(across, north, 0).length()
  }
}

fn whole(amount: F64) -> Int { amount.round().to_int_clamped() }
