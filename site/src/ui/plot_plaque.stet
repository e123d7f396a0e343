// What the plaque says and offers on the building plot.
import icons { Icon }
import ./plot
import ./visit

pub view PlotPlaque() {
  <h2 class="given-name">{visit.built.design.name}</h2>
  <Status/>
  <footer>
    <button on.click={plot.start_building()}><Icon name={icons.pencil_ruler}/>"Edit"</button>
  </footer>
}

pub view Status() {
  <p>
    if visit.built.design.walls.is_empty() {
      "This plot is yours. Start from a copy of any of the five courtyards."
    } else {
      "This is a draft, with no prize yet."
    }
  </p>
  if plot.is_unsaved {
    <p class="alert warning" role="alert">
      "The browser's storage is full, so this tab alone has your courtyard. You can still seal and share it."
    </p>
  }
}
