// "Seal it" starts an attempt, and the route that she takes in it seals her courtyard.
import page
import widgets/toasts
import ../play/words
import ../play/writing { Kept }
import ../rules/route { Move }
import ./building
import ./own_courtyard
import ./saving
import ./visit

pub fn start() {
  if not building.is_as_she_saw_it() or own_courtyard.kept.built.seal is not none { return }
  if not own_courtyard.kept.built.is_closed() {
    return toasts.show(words.explain_refusal(:not_closed), kind: :warning, duration: 10s)
  }

  building.close_workshop()
  visit.start_attempt()
}

pub fn finish(moves: [Move]) {
  sealed = own_courtyard.kept.built.sealed_by(moves) catch reason {
    return toasts.show(words.explain_refusal(reason), kind: :warning)
  }

  saving.keep_courtyard(Kept { built: sealed, sealing: page.uuid() })
  toasts.show("Your route is verified, and the prize is sealed in.", kind: :success)
}
