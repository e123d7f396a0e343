// A walk through a four-dimensional sculpture park, one slice at a time.
import widgets/tooltips
import ./ui/commands
import ./ui/held_keys
import ./ui/stage { Stage }
import ./ui/turner { Turner }

view Page() {
  <main class="park light" on.keydown={commands.press(event)} on.keyup={held_keys.release(event)}>
    <Stage/>
    <Turner/>
    <tooltips.Tooltips/>
  </main>
}
