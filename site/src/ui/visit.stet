// The state of this visit, and the loop that moves it on.
import ../park/park
import ../play/stroll { Stroll }
import ../rules/angle { Angle }
import ../rules/visitor { Visitor, at_gate }
import ./held_keys
import ./prizes

var strolling = Stroll(at_gate)

pub live viewpoint = @strolling.viewpoint
pub live walker = @viewpoint.visitor
pub live nearest = park.nearest_exhibit(@walker)
pub live goal = @strolling.goal()

// Nothing in the park moves by itself, so there are no frames while she stands still.
task keep_moving {
  run while @strolling.is_moving() or held_keys.is_any_held

  var last_frame = await Window.next_frame()
  loop {
    now = await Window.next_frame()

    // A hidden tab gets no frames, so a long gap counts as a short one.
    @strolling.advance(min(now - last_frame, 100.0) / 1000.0, held_keys.controls)
    prizes.take_any_touched_by(@walker)
    last_frame = now
  }
}

pub fn turn_by(amount: Int) { @strolling.turn_by(amount) }
pub fn turn_to(turn: Angle) { @strolling.turn_to(turn) }
pub fn walk_by(across: Int, north: Int) { @strolling.walk_by(across, north) }
pub fn look_by(radians: F64) { @strolling.look_by(radians) }
pub fn switch_camera() { @strolling.switch_camera() }

pub fn go_to(place: Visitor) {
  @strolling = Stroll(place, is_through_eyes: @viewpoint.is_through_eyes)
}
