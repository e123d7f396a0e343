// What stands on the building plot. That's her own courtyard, which is kept in the browser, unless
// this tab has opened a link to another.
import page
import storage
import extra/undo
import widgets/toasts
import ../park/courtyard { Courtyard, doorstep }
import ../play/words
import ../play/writing { Kept }
import ../rules/design { Design, Edit }
import ../rules/route { Move }
import ./links
import ./prizes
import ./visit

const storage_key = "courtyard"

var own = Kept {}
var history = undo.History<Design>.new()

// What the storage held when this tab last read it or saved to it.
var known_text: Text? = none
live other_tabs = storage.watch(storage_key, on.outside_change: _ = catch_up())

// A link's courtyard. Nothing about it is saved.
data Guest { built: Courtyard, is_prize_taken: Bool = false }
var guest: Guest? = none

pub live has_guest = @guest is not none
pub var is_unsaved = false
pub var is_building = false
pub live can_undo = @history.can_undo()

// Names the prize that's on the plot. Her own is kept under that name once it's taken.
pub live waiting_prize: Text? = if @guest is some(shown) {
  if shown.is_prize_taken { none } else { "guest" }
} else {
  name = "built {@own.sealing}"
  if @own.built.seal is none or prizes.has_taken(name) { none } else { name }
}

var shown_prize: Text? = none

task follow_prize {
  restart on @waiting_prize

  _ = catch_up()
}

// Takes in another tab's change, even one that this tab slept through. Returns true if that changed
// the name or the walls.
pub fn catch_up() -> Bool {
  text = Storage.get(:local, storage_key)
  if text == @known_text {
    if @waiting_prize != @shown_prize { show() }
    return false
  }

  latest = writing.read_saved(text else "")
  is_redesigned = latest.built.design != @own.built.design
  if is_redesigned { @history.clear() }
  (@own, @known_text, @is_unsaved) = (latest, text, false)
  show()
  is_redesigned
}

fn keep(take next: Kept) {
  was_unsaved = @is_unsaved
  @own = next
  save()
  if @is_unsaved and not was_unsaved {
    toasts.show("There's no room to save your courtyard in this browser.", kind: :warning)
  }

  show()
}

fn save() {
  text = @own.text()
  @is_unsaved = not Storage.set(:local, storage_key, text)
  if not @is_unsaved { @known_text = text }
}

pub fn save_unsaved() {
  _ = catch_up()
  if @is_unsaved { save() }
}

fn show() {
  standing = @guest?.built else @own.built
  is_new = @waiting_prize != @shown_prize or standing.seal != visit.built.seal
  @shown_prize = @waiting_prize
  visit.put_up(standing, is_new and @waiting_prize is not none)
}

pub fn welcome(take built: Courtyard) {
  visit.go_to(doorstep)
  (@guest, @is_building) = (Guest { built }, false)
  show()
}

pub fn dismiss_guest() {
  @guest = none
  show()
}

pub fn set_guest_prize_taken(is_taken: Bool) {
  if edit @guest is some(shown) { shown.is_prize_taken = is_taken }
}

pub fn go_and_build() {
  _ = catch_up()
  visit.go_to(doorstep)
  links.bring_back_her_own()
  @is_building = @own.built.seal is none
}

pub fn start_building() { @is_building = true }
pub fn stop_building() { @is_building = false }

// Returns false if it's refused.
pub fn make(chosen: Edit) -> Bool {
  if not is_as_she_saw_it() { return false }
  before = @own.built.design
  after = before.edited(chosen) catch flaw {
    toasts.show(words.explain_flaw(flaw), kind: :warning)
    return false
  }

  if after != before {
    @history.record(before)
    redesign(after)
  }

  true
}

pub fn undo_edit() {
  if not is_as_she_saw_it() { return }
  var plans = @own.built.design
  if @history.undo(edit plans) { redesign(plans) }
}

fn redesign(take plans: Design) { keep(Kept { ..@own, built: @own.built.redesigned(plans) }) }

pub fn try_to_seal() {
  if not is_as_she_saw_it() or @own.built.seal is not none { return }
  if not @own.built.is_closed() {
    return toasts.show(words.explain_refusal(:not_closed), kind: :warning, duration: 10s)
  }

  @is_building = false
  visit.start_attempt()
}

pub fn seal(moves: [Move]) {
  sealed = @own.built.sealed_by(moves) catch reason {
    return toasts.show(words.explain_refusal(reason), kind: :warning)
  }

  keep(Kept { built: sealed, sealing: page.uuid() })
  toasts.show("Your route is verified, and the prize is sealed in.", kind: :success)
}

pub fn show_the_way() {
  _ = catch_up()
  found = visit.built.seal else return
  @is_building = false
  visit.retrace_route(found.route)
}

// What she asked for may mean something else among walls that she hasn't seen.
fn is_as_she_saw_it() -> Bool {
  if not catch_up() { return true }
  toasts.show("Another tab has changed your courtyard. Have a look, and try again.", kind: :warning)
  false
}
