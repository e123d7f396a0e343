// The label of the exhibit that she's nearest to.
import icons { Icon }
import ../park/courts { Court }
import ../park/park
import ./prizes
import ./visit

pub view Plaque() {
  live shown = park.exhibits[visit.nearest]
  live court = courts.all.first_where(other => other.exhibit.name == @shown.name)

  <section class="plaque panel" aria-label="Plaque">
    <h2>{@shown.name}</h2>
    if @court is some(court) and prizes.is_taken(court) { <Emptied/> } else { <p>{@shown.note}</p> }
  </section>
}

view Emptied() {
  if prizes.courts_left.first() is some(next) {
    <p>
      "The prize is yours, and every wall still stands. The way out is the way that you came in."
    </p>
    <footer>
      <button class="primary" on.click={visit.go_to(next.exhibit.plot.doorstep())}>
        "On to {next.exhibit.name}"<Icon name={icons.arrow_right}/>
      </button>
    </footer>
  } else {
    <p>
      "That's all five. To you, a locked room is now no more than a chalk circle on the ground."
    </p>
  }
}
