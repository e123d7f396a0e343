// The state of this visit, and the loop that moves it on.
import widgets/toasts
import ../park/courts { Court }
import ../park/courtyard { Courtyard, doorstep, jewel }
import ../park/park
import ../play/attempt { least_frame_ms }
import ../play/guide { Guide }
import ../play/retrace { Retrace }
import ../play/stroll { Stroll }
import ../play/tour
import ../play/way_back { Progress }
import ../play/words
import ../rules/angle { Angle }
import ../rules/route { Move }
import ../rules/visitor { Visitor }
import ./held_keys
import ./prizes
import ./saving
import ./sealing

var strolling = Stroll()

// Any walk or turn of her own dismisses the guide. She can look around without doing so.
pub var guide: Guide? = none

pub live viewpoint = @strolling.viewpoint
pub live walker = @viewpoint.visitor
pub live nearest = park.nearest_exhibit(@walker)
pub live is_at_plot = park.is_building_plot_nearest(@walker)
pub live built = @strolling.built
pub live built_parts = @built.parts()
pub live is_trying = @strolling.attempt is not none
pub live is_retracing = @guide is some(:retrace(_))
pub live is_busy_with_plot = @is_at_plot or @is_trying or @is_retracing
pub live goal = @strolling.goal()
live has_stepped = @viewpoint.pose.walked > 0.0

// Nothing in the park moves by itself, so there are no frames while she stands still.
task keep_moving {
  run while @strolling.is_moving() or held_keys.is_any_held or @guide is not none

  var last_frame = await Window.next_frame()
  loop {
    now = await Window.next_frame()
    if @is_trying and now - last_frame < least_frame_ms { continue }

    // A hidden tab gets no frames, so a long gap counts as a short one.
    advance(min(now - last_frame, 100.0) / 1000.0)
    last_frame = now
  }
}

fn advance(seconds: F64) {
  saving.catch_up()
  if held_keys.controls.moves_her() { @guide = none }
  if @guide is none { move_by_herself(seconds) } else { follow_guide(seconds) }
}

fn move_by_herself(seconds: F64) {
  @strolling.advance(seconds, held_keys.controls)
  take_prize_in_reach()
  judge_attempt()
}

// Only "Back to 0 ana" can lead her during an attempt, and it never ends one, even by sealing.
fn follow_guide(seconds: F64) {
  (controls, prizes_left) = (held_keys.controls, prizes.untaken)
  edit leading = @guide else return
  progress = leading.advance(edit @strolling, seconds, controls, prizes_left)
  if progress != :under_way { end_guide(progress) }
  take_prize_in_reach()
}

fn end_guide(progress: Progress) {
  @guide = none
  if words.explain_progress(progress) is some(notice) { toasts.show(notice, duration: 10s) }
  if @is_trying and @walker.touches(:ball(jewel)) {
    toasts.show("You're at the stand-in. One more step there seals the courtyard.", duration: 10s)
  }
}

// Only a step takes a prize. If a turn could, four quarter turns might change the view.
fn take_prize_in_reach() {
  if @has_stepped { prizes.take_any_touched_by(@walker) }
}

// An attempt is over once it passes the limit, or she steps up to the stand-in.
fn judge_attempt() {
  trying = @strolling.attempt else return
  if route.is_too_long(trying.route) {
    give_up()
    toasts.show(
      "That attempt is over. {words.explain_refusal(:too_long)}",
      kind: :warning,
      duration: 0s,
    )
  } else if @has_stepped and @walker.touches(:ball(jewel)) {
    finish_attempt(trying.route)
  }
}

fn finish_attempt(take moves: List<Move>) {
  give_up()
  go_to(doorstep)
  held_keys.ignore_those_held()
  sealing.finish(moves)
}

pub fn start_attempt() {
  @guide = none
  @strolling.start_attempt()
}

pub fn give_up() { @strolling.give_up() }

pub fn turn_by(amount: Int) {
  @guide = none
  @strolling.turn_by(amount)
}

pub fn turn_to(turn: Angle) {
  @guide = none
  @strolling.turn_to(turn)
}

pub fn walk_by(across: Int, north: Int) {
  @guide = none
  @strolling.walk_by(across, north)
}

pub fn dismiss_guide() {
  @guide = none
  @strolling.stop_walking()
}

pub fn come_back() {
  @strolling.stop_moving()
  held_keys.ignore_those_held()
  @guide = :way_back
}

pub fn go_to(place: Visitor) {
  @guide = none
  was_trying = @is_trying
  @strolling.go_to(place, prizes.untaken) catch reason { toasts.show(words.explain_jump(reason)) }
  if was_trying and not @is_trying {
    toasts.show("A jump ends an attempt, so it's still a draft.")
  }
}

pub fn put_up(take next: Courtyard, has_new_prize: Bool) {
  was_trying = @is_trying
  if @is_retracing and next != @built { @guide = none }
  if @strolling.put_up(next, has_new_prize) {
    @guide = none
    held_keys.ignore_those_held()
    toasts.show("The courtyard changed around you, so you're back on its doorstep.")
  }

  if was_trying and not @is_trying {
    toasts.show("The courtyard changed, so your attempt is over.")
  }
}

pub fn show_the_way(court: Court) {
  go_to(court.exhibit.plot.doorstep())
  @guide = :tour(tour.start(court, edit @strolling))
}

pub fn retrace_route(moves: [Move]) {
  go_to(doorstep)
  @guide = :retrace(Retrace(moves))
}

pub fn look_by(radians: F64) { @strolling.look_by(radians) }
pub fn switch_camera() { @strolling.switch_camera() }
