// What the plaque says and offers on the building plot.
import icons { Icon }
import ./building
import ./links { CopyLink }
import ./own_courtyard
import ./plot
import ./sealing
import ./visit

pub view PlotPlaque() {
  <h2 class="given-name">{visit.built.design.name}</h2>
  <Status/>
  <footer>
    <Actions/>
    if links.has_guest {
      <button on.click={links.bring_back_her_own()}>"Back to my courtyard"</button>
    } else {
      <button on.click={building.open_workshop()}><Icon name={icons.pencil_ruler}/>"Edit"</button>
    }
  </footer>
}

pub view Actions() {
  if visit.is_trying { <button on.click={visit.give_up()}>"Give up"</button> }
  if visit.built.seal is none {
    <button class.primary={not visit.is_trying} on.click={sealing.start()}>
      <Icon name={icons.lock}/>"Seal it"
    </button>
  } else if visit.is_retracing {
    <button on.click={visit.dismiss_guide()}>"Let me try"</button>
  } else {
    <button on.click={plot.show_the_way()}><Icon name={icons.footprints}/>"Show me the way"</button>
  }
  if visit.built.seal is not none { <CopyLink/> }
}

pub view Status() {
  <p>
    if visit.built.design.walls.is_empty() {
      "This plot is yours. Start from a copy of any of the five courtyards."
    } else if visit.is_trying {
      "Find a way to the pale stand-in, to show that it can be reached. A jump or an edit ends the attempt."
    } else if visit.built.seal is none {
      "This is a draft, with no prize. To seal one in, you have to show the way to it."
    } else if visit.is_retracing {
      "This is the way that its builder went."
    } else if plot.waiting_prize is none {
      "The prize is yours, and every wall still stands."
    } else {
      "It's sealed, and there's a way to its prize through the fourth direction."
    }
  </p>
  if own_courtyard.is_unsaved and not links.has_guest {
    <p class="alert warning" role="alert">
      "The browser's storage is full or blocked, so this tab alone has your courtyard. You can still seal and share it."
    </p>
  }
}
