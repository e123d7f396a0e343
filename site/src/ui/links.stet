// Links to courtyards. All of one follows its "#", so none of it goes to a server.
import browser
import icons { Icon }
import router
import widgets/toasts
import ../park/courtyard { Courtyard, Refusal, doorstep }
import ../play/words
import ../play/writing { Damaged }
import ../rules/design { Flaw }
import ../rules/visitor { at_gate }
import ./building
import ./plot
import ./visit

// The courtyard of the link that this tab has opened. Nothing about it is saved.
pub data Guest { built: Courtyard, is_prize_taken: Bool = false }
pub var guest: Guest? = none
pub live has_guest = @guest is not none

task follow_address {
  restart on router.fragment()

  found = writing.read_link(router.fragment()) catch reason {
    return refuse(match reason {
      Damaged(_) => "It's damaged, or has been cut short."
      Flaw(flaw) => words.explain_flaw(flaw)
      Refusal(refusal) => words.explain_refusal(refusal)
    })
  }

  if found is some(built) { welcome(built) } else { dismiss_guest() }
}

fn welcome(take built: Courtyard) {
  visit.go_to(doorstep)
  building.close_workshop()
  @guest = Guest { built }
  plot.show()
}

fn dismiss_guest() {
  @guest = none
  plot.show()
}

pub fn set_guest_prize_taken(is_taken: Bool) {
  if edit @guest is some(shown) { shown.is_prize_taken = is_taken }
}

fn refuse(reason: Str) {
  visit.go_to(at_gate)
  bring_back_her_own()
  toasts.show("That link's courtyard can't be opened. {reason}", kind: :error, duration: 0s)
}

// The link leaves the address too, or a reload would open it again.
pub fn bring_back_her_own() {
  dismiss_guest()
  if not router.fragment().is_empty() { router.replace("/") }
}

pub view CopyLink() {
  var is_refused = false

  live link = "{window.origin}{router.url.cut('#').0}#{writing.link_to(visit.built)}"

  action copy_link() {
    skip if running

    @is_refused = not await Clipboard.write(@link)
    if not @is_refused { toasts.show("The link is copied.", kind: :success) }
  }

  <button on.click={copy_link()}><Icon name={icons.link}/>"Copy link"</button>
  if @is_refused {
    <label>
      "This browser wouldn't copy it, so here it is:"
      <input readonly autofocus value={@link}/>
    </label>
  }
}
