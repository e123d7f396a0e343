// The title and the buttons along the top.
import icons { Icon }
import ./building
import ./commands { CommandButton }
import ./prizes { Prizes }
import ./sketches
import ./visit

pub view Banner() {
  <header class="title panel">
    <h1>"A Fourth Way to Turn"</h1>
    <Prizes/>
    <button class="build small" data-tip="Build a courtyard" on.click={building.go_and_build()}>
      <Icon name={icons.hammer}/>
      <span class="word">"Build a courtyard"</span>
    </button>
  </header>
  <div class="tools panel">
    <CommandButton does={:sketchbook} class="ghost" has_words={true}>
      <Icon name={icons.notebook_pen}/>
      <span class="word">"Sketchbook"</span>
      // A new key plays the badge's animation again.
      <span class="badge primary" key={sketches.book.sketches.size}>
        "{sketches.book.sketches.size}"
      </span>
    </CommandButton>
    <CommandButton
      does={:switch_camera}
      class="ghost icon"
      aria-pressed={visit.viewpoint.is_through_eyes}
    >
      <Icon name={icons.eye}/>
    </CommandButton>
    <CommandButton does={:gate} class="ghost icon"><Icon name={icons.house}/></CommandButton>
    <CommandButton does={:help} class="ghost icon">
      <Icon name={icons.circle_question_mark}/>
    </CommandButton>
  </div>
}
