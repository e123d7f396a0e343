// What stands on the building plot. That's her own courtyard, unless this tab has opened a link to
// another.
import storage
import ../play/writing { Kept }
import ./building
import ./links
import ./own_courtyard
import ./prizes
import ./visit

live other_tabs = storage.watch(own_courtyard.storage_key, on.outside_change: catch_up())

// Once her own prize is taken, it's kept under this name, which is new each time that it's sealed.
pub type PlotPrize = of_link | her_own(name: Text)

pub live waiting_prize: PlotPrize? = if links.guest is some(shown) {
  if shown.is_prize_taken { none } else { :of_link }
} else {
  name = "built {own_courtyard.kept.sealing}"
  is_gone = own_courtyard.kept.built.seal is none or prizes.has_taken(name)
  if is_gone { none } else { :her_own(name) }
}

var shown_prize: PlotPrize? = none

// As the page opens, this is also what first reads her courtyard.
task follow_prize {
  restart on @waiting_prize

  catch_up()
}

// Takes in another tab's change, even one that this tab slept through.
pub fn catch_up() {
  if own_courtyard.is_stale() {
    before = own_courtyard.kept.built.design
    own_courtyard.read_again()
    if own_courtyard.kept.built.design != before { building.forget_edits() }
    show()
  } else if @waiting_prize != @shown_prize {
    show()
  }
}

pub fn keep(take next: Kept) {
  own_courtyard.keep(next)
  show()
}

pub fn save_unsaved() {
  catch_up()
  own_courtyard.save_unsaved()
}

// Puts up whichever courtyard should stand there now.
pub fn show() {
  standing = links.guest?.built else own_courtyard.kept.built
  is_new = @waiting_prize != @shown_prize or standing.seal != visit.built.seal
  @shown_prize = @waiting_prize
  visit.put_up(standing, is_new and @waiting_prize is not none)
}

pub fn show_the_way() {
  catch_up()
  found = visit.built.seal else return
  building.close_workshop()
  visit.retrace_route(found.route)
}
