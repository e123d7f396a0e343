// The title and the buttons along the top.
import icons { Icon }
import ./commands
import ./prizes { Prizes }
import ./visit

pub view Banner() {
  <header class="title panel">
    <h1>"A Fourth Way to Turn"</h1>
    <Prizes/>
  </header>
  <div class="tools panel">
    <button
      class="ghost icon"
      aria-label="See through her eyes"
      data-tip="See through her eyes"
      data-tip-keys="V"
      aria-pressed={visit.viewpoint.is_through_eyes}
      on.click={commands.run(:switch_camera)}
    >
      <Icon name={icons.eye}/>
    </button>
    <button
      class="ghost icon"
      aria-label="Back to the gate"
      data-tip="Back to the gate"
      data-tip-keys="G"
      on.click={commands.run(:gate)}
    >
      <Icon name={icons.house}/>
    </button>
  </div>
}
