// The title and the buttons along the top.
import icons { Icon }
import ./building
import ./commands
import ./prizes { Prizes }
import ./sketches
import ./visit

pub view Banner() {
  <header class="title panel">
    <h1>"A Fourth Way to Turn"</h1>
    <Prizes/>
    <button class="build small" data-tip="Build a courtyard" on.click={building.go_and_build()}>
      <Icon name={icons.hammer}/>
      <span class="word">"Build a courtyard"</span>
    </button>
  </header>
  <div class="tools panel">
    <button
      class="ghost"
      data-tip="Open the sketchbook"
      data-tip-keys="B"
      on.click={commands.run(:sketchbook)}
    >
      <Icon name={icons.notebook_pen}/>
      <span class="word">"Sketchbook"</span>
      // A new key plays the badge's animation again.
      <span class="badge primary" key={sketches.book.sketches.size}>
        "{sketches.book.sketches.size}"
      </span>
    </button>
    <button
      class="ghost icon"
      aria-label="See through her eyes"
      data-tip="See through her eyes"
      data-tip-keys="V"
      aria-pressed={visit.viewpoint.is_through_eyes}
      on.click={commands.run(:switch_camera)}
    >
      <Icon name={icons.eye}/>
    </button>
    <button
      class="ghost icon"
      aria-label="Back to the gate"
      data-tip="Back to the gate"
      data-tip-keys="G"
      on.click={commands.run(:gate)}
    >
      <Icon name={icons.house}/>
    </button>
    <button
      class="ghost icon"
      aria-label="How it works"
      data-tip="How it works"
      data-tip-keys="?"
      on.click={commands.run(:help)}
    >
      <Icon name={icons.circle_question_mark}/>
    </button>
  </div>
}
