// The label of the exhibit that she's nearest to, or the words of her guide.
import icons { Icon }
import ../park/courts { Court }
import ../park/park
import ../play/tour { Tour }
import ./plot_plaque { PlotPlaque }
import ./prizes
import ./visit

pub view Plaque() {
  live shown = park.exhibits[visit.nearest]
  live court = courts.all.first_where(other => other.exhibit.name == @shown.name)

  // It scrolls in a small window, so the keyboard has to be able to reach it.
  <section class="plaque panel" aria-label="Plaque" aria-live="polite" tabindex="0">
    if visit.is_busy_with_plot {
      <PlotPlaque/>
    } else {
      <h2>{@shown.name}</h2>
      if visit.guide is some(:tour(leading)) {
        <Guidance leading={leading}/>
      } else if @court is some(court) {
        <Puzzle court={court}/>
      } else {
        <p>{@shown.note}</p>
      }
    }
  </section>
}

view Guidance(leading: Tour) {
  <p>{leading.words()}</p>
  <footer>
    <button on.click={visit.dismiss_guide()}>"Let me try"</button>
    <small>"Step {leading.current + 1} of {leading.legs.size}"</small>
  </footer>
}

view Puzzle(court: Court) {
  live is_solved = prizes.is_taken(court)

  <p>
    if not @is_solved {
      {court.exhibit.note}
    } else if prizes.courts_left.is_empty() {
      "That's all five! To you, a locked room is now no more than a chalk circle on the ground."
    } else {
      "The prize is yours, and every wall still stands. The way out is the way that you came in."
    }
  </p>
  <footer>
    if @is_solved and prizes.courts_left.first() is some(next) {
      <button class="primary" on.click={visit.go_to(next.exhibit.plot.doorstep())}>
        "On to {next.exhibit.name}"
      </button>
    }
    <button on.click={visit.show_the_way(court)}>
      <Icon name={icons.footprints}/>"Show me the way"
    </button>
  </footer>
}
