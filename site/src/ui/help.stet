// How to get around, and what the fourth direction is.
import icons { Icon }
import widgets/dialog
import widgets/shortcuts
import ./commands
import ./restart

pub view KeyHints() {
  <p class="hints">
    <span class="for-keys">
      <kbd>"W"</kbd><kbd>"A"</kbd><kbd>"S"</kbd><kbd>"D"</kbd>" or click to walk"
    </span>
    <span class="for-keys"><kbd>"Q"</kbd><kbd>"E"</kbd>" to turn the slice"</span>
    <span class="for-touch">"Tap the ground to walk"</span>
    <span>"Drag to look"</span>
  </p>
}

pub view HelpDialog(on.close) {
  <dialog.Dialog class="help" aria-label="How it works" on.close={on.close()}>
    <header>
      <h2>"How it works"</h2>
      <button class="ghost icon" aria-label="Close" on.click={on.close()}>
        <Icon name={icons.x}/>
      </button>
    </header>
    <p>
      "Draw a square around a coin, and a creature who lives in the paper can never reach it. "
      "You just lift your finger over the line. Here you're that creature, with one dimension more."
    </p>
    <p>
      "Besides east, north and up, this park has a fourth direction, "
      <strong class="ana">"ana"</strong>
      ", and its opposite, " <strong class="kata">"kata"</strong> ". You see only the "
      "three-dimensional slice that passes through you. The one that you start in is home, where "
      "the lawn is green. It blushes toward ana, and turns blue toward kata."
    </p>
    <p>
      "Your slice turns about the dashed line, trading east for ana. The park itself never moves. "
      "Only what's in your slice can stop you, and four quarter turns bring back the same view."
    </p>
    <p>
      "Lost? " <strong>"Back to 0 ana"</strong> " walks you back from ana or kata and turns your "
      "slice to 0°, keeping your east and north. If something is in the way, you jump past it, but "
      "never into a solid or a courtyard that still has its prize. There it stops, and shows you "
      "what's in the way. While you're sealing a courtyard it never jumps, it stops short of the "
      "attempt's limit, and it leaves the last step to you."
    </p>
    <p>
      "Through her eyes, a small plan opens at the top when you're about to bump into something, "
      "since it may be at your feet or your shoulder."
    </p>
    <p>
      "You can build a courtyard of your own. Show that its prize can be reached, and you get a link "
      "to share it by."
    </p>
    <div class="columns">
      <dl class="shortcuts">
        <Held label="Walk" keys={["W", "A", "S", "D"]}/>
        <Held label="Also walk" keys={["↑", "←", "↓", "→"]}/>
        <Held label="Turn slowly toward ana" keys={["E"]}/>
        <Held label="Turn slowly toward kata" keys={["Q"]}/>
        <Held label="Look left or right" keys={["J", "L"]}/>
      </dl>
      <shortcuts.Sheet commands={commands.all}/>
    </div>
    <p class="muted">
      "Every letter key goes by position, whatever it types. The letters here are places on a "
      "QWERTY keyboard."
    </p>
    <footer><button on.click={start_over()}>"Start over…"</button></footer>
  </dialog.Dialog>
}

view Held(label: Str, keys: [Str]) {
  <div>
    <dt>{label}</dt>
    <dd>
      <kbd class="shortcut">
        for cap in keys { <kbd>{cap}</kbd> }
      </kbd>
    </dd>
  </div>
}

action start_over() {
  skip if running

  detail =
    "This empties your sketchbook, and puts the prizes back. A courtyard that you've built stays."
  if not await dialog.confirm(
    "Start over?",
    detail: detail,
    accept: "Start over",
    is_destructive: true,
  ) {
    return
  }

  restart.start_over()
  commands.close_overlay()
}
