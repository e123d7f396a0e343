// Whether the workshop is open, and the edits that she makes there and can undo.
import extra/undo
import widgets/toasts
import ../park/courtyard { doorstep }
import ../play/words
import ../play/writing { Kept }
import ../rules/design { Design, Edit }
import ./links
import ./own_courtyard
import ./saving
import ./visit

pub var is_workshop_open = false

var history = undo.History<Design>.new()
pub live can_undo = @history.can_undo()

pub fn go_and_build() {
  saving.catch_up_on_plot()
  visit.go_to(doorstep)
  links.bring_back_her_own()
  @is_workshop_open = own_courtyard.kept.built.seal is none
}

pub fn open_workshop() { @is_workshop_open = true }
pub fn close_workshop() { @is_workshop_open = false }

// Returns false if it's refused.
pub fn make(chosen: Edit) -> Bool {
  if not is_as_she_saw_it() { return false }
  before = own_courtyard.kept.built.design
  after = before.edited(chosen) catch flaw {
    toasts.show(words.explain_flaw(flaw), kind: :warning)
    return false
  }

  if after != before {
    @history.record(before)
    redesign(after)
  }

  true
}

pub fn undo_edit() {
  if not is_as_she_saw_it() { return }
  var plans = own_courtyard.kept.built.design
  if @history.undo(edit plans) { redesign(plans) }
}

pub fn forget_edits() { @history.clear() }

fn redesign(take plans: Design) {
  saving.keep_courtyard(Kept {
    ..own_courtyard.kept,
    built: own_courtyard.kept.built.redesigned(plans),
  })
}

// What she asked for may mean something else among walls that she hasn't seen.
pub fn is_as_she_saw_it() -> Bool {
  seen = own_courtyard.kept.built.design
  saving.catch_up_on_plot()
  if own_courtyard.kept.built.design == seen { return true }
  toasts.show("Another tab has changed your courtyard. Have a look, and try again.", kind: :warning)
  false
}
