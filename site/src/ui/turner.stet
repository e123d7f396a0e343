// The one extra control, which turns the slice.
import icons { Icon }
import ../play/words
import ../rules/angle { degree }
import ./commands { Action, CommandButton }
import ./dial { Dial }
import ./visit

pub view Turner() {
  live turn = visit.walker.slice.turn

  <section class="turner panel" aria-label="The fourth turn">
    <header>
      <h2>"Turn the slice"</h2>
      <p class="angle">
        if @turn == visit.goal { {words.exact_angle(@turn)} } else { "{words.degrees(@turn)}°" }
      </p>
    </header>
    <Dial/>
    <small class="legend">
      "The needle is your slice. Ana and kata are the two ways along the fourth direction."
    </small>
    // The arrow keys move the slider for someone who has tabbed to it. After a drag, they walk.
    <input
      type="range"
      aria-label="Angle of the slice"
      min="-179"
      max="180"
      value={words.degrees(visit.goal)}
      on.input={visit.turn_to(angle.turned(0, value * degree))}
      on.keydown={if event.key.starts_with("Arrow") { event.stop_propagation() }}
      on.pointerup={Window.focus("park")}
    />
    <div class="turns">
      <CommandButton does={:toward_kata} class="kata">
        <Icon name={icons.rotate_cw}/>"¼ turn"
      </CommandButton>
      <CommandButton does={:unturn}>"0°"</CommandButton>
      <CommandButton does={:toward_ana} class="ana">
        "¼ turn"<Icon name={icons.rotate_ccw}/>
      </CommandButton>
    </div>
    <footer>
      <ul class="position" aria-label="Where you are">
        for axis, offset in words.position(visit.walker) key axis { <li>{offset}</li> }
      </ul>
      <CommandButton
        does={:come_back}
        class="small"
        tip="Come back from ana or kata, keeping your east and north"
        has_words={true}
      >
        <Icon name={icons.fold_vertical}/>{Action.come_back.label}
      </CommandButton>
    </footer>
  </section>
}
