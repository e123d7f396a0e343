// A walk through a four-dimensional sculpture park, one slice at a time.
import widgets/dialog
import widgets/toasts
import widgets/tooltips
import ./ui/banner { Banner }
import ./ui/commands
import ./ui/held_keys
import ./ui/help { HelpDialog, KeyHints }
import ./ui/plaque { Plaque }
import ./ui/sketchbook_dialog { SketchbookDialog }
import ./ui/stage { Stage }
import ./ui/turner { Turner }

view Page() {
  <main class="park light" on.keydown={commands.press(event)} on.keyup={held_keys.release(event)}>
    <Stage/>
    <Banner/>
    <Turner/>
    <Plaque/>
    <KeyHints/>
    match commands.overlay {
      some(:sketchbook) => <SketchbookDialog on.close={commands.close_overlay()}/>
      some(:help) => <HelpDialog on.close={commands.close_overlay()}/>
      none => {}
    }
    <dialog.ConfirmDialog/>
    <toasts.ToastList/>
    <tooltips.Tooltips/>
  </main>
}
