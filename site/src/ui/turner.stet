// The one extra control, which turns the slice.
import icons { Icon }
import ../play/words
import ../rules/angle { degree, quarter_turn }
import ./dial { Dial }
import ./visit

pub view Turner() {
  live turn = visit.walker.slice.turn

  <section class="turner panel" aria-label="The fourth turn">
    <header>
      <h2>"Turn the slice"</h2>
      <p class="angle">
        if @turn == visit.goal { {words.exact_angle(@turn)} } else { "{words.degrees(@turn)}°" }
      </p>
    </header>
    <Dial/>
    <small class="legend">
      "The needle is your slice. Ana and kata are the two ways along the fourth direction."
    </small>
    // The arrow keys move the slider for someone who has tabbed to it. After a drag, they walk.
    <input
      type="range"
      aria-label="Angle of the slice"
      min="-179"
      max="180"
      value={words.degrees(visit.goal)}
      on.input={visit.turn_to(angle.turned(0, value * degree))}
      on.keydown={if event.key.starts_with("Arrow") { event.stop_propagation() }}
      on.pointerup={Window.focus("park")}
    />
    <div class="turns">
      <button
        class="kata"
        aria-label="Quarter turn toward kata"
        data-tip="Quarter turn toward kata"
        data-tip-keys="Shift+T"
        on.click={visit.turn_by(-quarter_turn)}
      >
        <Icon name={icons.rotate_cw}/>"¼ turn"
      </button>
      <button
        aria-label="Turn back to 0°"
        data-tip="Turn back to 0°"
        data-tip-keys="R"
        on.click={visit.turn_to(0)}
      >
        "0°"
      </button>
      <button
        class="ana"
        aria-label="Quarter turn toward ana"
        data-tip="Quarter turn toward ana"
        data-tip-keys="T"
        on.click={visit.turn_by(quarter_turn)}
      >
        "¼ turn"<Icon name={icons.rotate_ccw}/>
      </button>
    </div>
    <footer>
      <ul class="position" aria-label="Where you are">
        for axis, offset in words.position(visit.walker) key axis { <li>{offset}</li> }
      </ul>
      <button
        class="small"
        data-tip="Come back from ana or kata, keeping your east and north"
        data-tip-keys="H"
        on.click={visit.come_back()}
      >
        <Icon name={icons.fold_vertical}/>"Back to 0 ana"
      </button>
    </footer>
  </section>
}
