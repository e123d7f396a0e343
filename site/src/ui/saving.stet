// When things are saved, and in what order they get room.
//
//     Key           File                  What's there
//     "prizes"      taken_prizes.stet     The names of the prizes that she has taken
//     "courtyard"   own_courtyard.stet    Her courtyard
//     "sketchbook"  sketches.stet         Her sketches
//     "restarts"    restart.stet          How often any tab has started over
//
// Each of the first three files minds only its own key, and holds on to whatever there was no room
// for. They get room in that order, since a prize is tiny and sketches would take it all.
import storage
import ../play/writing { Kept }
import ../rules/sketchbook { Sketch }
import ./building
import ./own_courtyard
import ./plot
import ./restart
import ./sketches
import ./taken_prizes

// If another tab has saved a prize or a sketch, there may be room now.
live on_prize = storage.watch(taken_prizes.storage_key, on.outside_change: save_waiting())

live on_sketch = storage.watch(
  sketches.storage_key,
  on.outside_change: if sketches.is_any_stored() { save_waiting() },
)

live on_edit = storage.watch(own_courtyard.storage_key, on.outside_change: catch_up_on_plot())

// Takes in what other tabs have done, even if this one slept through it.
pub fn catch_up() {
  restart.catch_up()
  catch_up_on_plot()
}

pub fn catch_up_on_plot() {
  if not own_courtyard.is_stale() { return plot.show_if_prize_changed() }
  before = own_courtyard.kept.built.design
  own_courtyard.read_again()
  if own_courtyard.kept.built.design != before { building.forget_edits() }
  plot.show()
}

// Saves the prizes and then the courtyard, if they're waiting for room. It catches up as it goes,
// so that nothing is saved from before a start over, or over another tab's later edit.
fn save_waiting() {
  restart.catch_up()
  taken_prizes.save_unsaved()
  catch_up_on_plot()
  own_courtyard.save_unsaved()
}

pub fn keep_prize(take name: Text) {
  taken_prizes.add(name)
  save_waiting()
}

// An edit is saved at once, and doesn't wait for a prize.
pub fn keep_courtyard(take next: Kept) {
  own_courtyard.keep(next)
  plot.show()
}

// Sketches that are waiting for room go only with this tab's next new one.
pub fn keep_sketches(seen: [Sketch]) {
  for sketch in seen {
    if sketches.book.has_one_like(sketch) { continue }
    save_waiting()
    sketches.add(sketch)
  }
}
