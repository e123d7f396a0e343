// A walk through a four-dimensional sculpture park, one slice at a time.
import widgets/dialog
import widgets/toasts
import widgets/tooltips
import ./ui/banner { Banner }
import ./ui/building
import ./ui/commands
import ./ui/held_keys
import ./ui/help { HelpDialog, KeyHints }
import ./ui/own_courtyard
import ./ui/plaque { Plaque }
import ./ui/prizes
import ./ui/restart
import ./ui/saving
import ./ui/sealing
import ./ui/sketchbook_dialog { SketchbookDialog }
import ./ui/sketches
import ./ui/stage { Stage }
import ./ui/taken_prizes
import ./ui/turner { Turner }
import ./ui/visit
import ./ui/workshop { Workshop }

// A tab never sketches or takes a prize without first asking whether another has started over.
claim before saving.keep_sketches(_) { restart.catch_up called }
claim before prizes.take_any_touched_by(_) { restart.catch_up called }

// Nor does it take a prize or seal a courtyard without asking whether another has changed the
// walls.
claim before prizes.take_any_touched_by(_) { saving.catch_up_on_plot called }
claim before sealing.finish(_) { saving.catch_up_on_plot called }

// No prize, edit or sketch goes round those checks, or round the order that saving.stet gives.
claim never uses taken_prizes.add except [saving.keep_prize]
claim never uses saving.keep_prize except [prizes.take_any_touched_by]
claim never uses own_courtyard.keep except [saving.keep_courtyard]
claim never uses sketches.add except [saving.keep_sketches]

view Page() {
  <main class="park light" on.keydown={commands.press(event)} on.keyup={held_keys.release(event)}>
    <Stage/>
    <Banner/>
    <Turner/>
    if building.is_workshop_open and visit.is_busy_with_plot { <Workshop/> } else { <Plaque/> }
    <KeyHints/>
    match commands.overlay {
      some(:sketchbook) => <SketchbookDialog on.close={commands.close_overlay()}/>
      some(:help) => <HelpDialog on.close={commands.close_overlay()}/>
      none => {}
    }
    <dialog.ConfirmDialog/>
    <toasts.ToastList/>
    <tooltips.Tooltips/>
  </main>
}
