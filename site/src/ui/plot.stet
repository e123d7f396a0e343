// What stands on the building plot. That's her own courtyard, unless this tab has opened a link to
// another.
import ./building
import ./links
import ./own_courtyard
import ./saving
import ./taken_prizes
import ./visit

// Once her own prize is taken, it's kept under this name, which is new each time that it's sealed.
pub type PlotPrize = of_link | her_own(name: Text)

pub live waiting_prize: PlotPrize? = if links.guest is some(shown) {
  if shown.is_prize_taken { none } else { :of_link }
} else {
  name = "built {own_courtyard.kept.sealing}"
  is_gone = own_courtyard.kept.built.seal is none or taken_prizes.has(name)
  if is_gone { none } else { :her_own(name) }
}

var shown_prize: PlotPrize? = none

// As the page opens, this is also what first reads her courtyard.
task follow_prize {
  restart on @waiting_prize

  saving.catch_up_on_plot()
}

// Puts up whichever courtyard should stand there now.
pub fn show() {
  standing = links.guest?.built else own_courtyard.kept.built
  is_new = @waiting_prize != @shown_prize or standing.seal != visit.built.seal
  @shown_prize = @waiting_prize
  visit.put_up(standing, is_new and @waiting_prize is not none)
}

pub fn show_if_prize_changed() {
  if @waiting_prize != @shown_prize { show() }
}

pub fn show_the_way() {
  saving.catch_up_on_plot()
  found = visit.built.seal else return
  building.close_workshop()
  visit.retrace_route(found.route)
}
