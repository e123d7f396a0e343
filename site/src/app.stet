// A walk through a four-dimensional sculpture park, one slice at a time.
import widgets/dialog
import widgets/toasts
import widgets/tooltips
import ./ui/banner { Banner }
import ./ui/building
import ./ui/commands
import ./ui/held_keys
import ./ui/help { HelpDialog, KeyHints }
import ./ui/plaque { Plaque }
import ./ui/plot
import ./ui/prizes
import ./ui/restart
import ./ui/sealing
import ./ui/sketchbook_dialog { SketchbookDialog }
import ./ui/sketches
import ./ui/stage { Stage }
import ./ui/turner { Turner }
import ./ui/visit
import ./ui/workshop { Workshop }

// A tab never sketches or takes a prize without first asking whether another has started over.
claim before sketches.keep(_) { restart.catch_up called }
claim before prizes.take_any_touched_by(_) { restart.catch_up called }

// Nor does it take a prize or seal a courtyard without asking whether another has changed the
// walls.
claim before prizes.take_any_touched_by(_) { plot.catch_up called }
claim before sealing.finish(_) { plot.catch_up called }

view Page() {
  <main class="park light" on.keydown={commands.press(event)} on.keyup={held_keys.release(event)}>
    <Stage/>
    <Banner/>
    <Turner/>
    if building.is_workshop_open and visit.is_busy_with_plot { <Workshop/> } else { <Plaque/> }
    <KeyHints/>
    match commands.overlay {
      some(:sketchbook) => <SketchbookDialog on.close={commands.close_overlay()}/>
      some(:help) => <HelpDialog on.close={commands.close_overlay()}/>
      none => {}
    }
    <dialog.ConfirmDialog/>
    <toasts.ToastList/>
    <tooltips.Tooltips/>
  </main>
}
