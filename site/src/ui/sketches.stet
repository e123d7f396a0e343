// Keeps the sketchbook in the browser.
import storage
import ../rules/sketchbook { Sketch, Sketchbook }
import ./prizes

const storage_key = "sketchbook"

// She sketches on many frames, so a failed save is reported in the sketchbook and not by a notice.
live saved =
  storage.slot(storage_key, Sketchbook(), from_text: sketchbook.read_saved, shows_notice: false)

// If another tab has saved a sketch, there may be room for a prize now.
live other_tabs = storage.watch(
  storage_key,
  on.outside_change: if Storage.get(:local, storage_key) is not none { prizes.save_unsaved() },
)

// The stored book that her unsaved sketches were last joined with, which is slow for a large one.
var joined_text: Text? = none

pub live book = @saved.value
pub live is_unsaved = @saved.has_failed

pub fn erase() { _ = Storage.set(:local, storage_key, none) }

pub fn forget_unsaved() {
  if @saved.has_failed { @saved.set(stored()) } else { @saved.read_again() }
}

fn stored() -> Sketchbook {
  text = Storage.get(:local, storage_key) else return Sketchbook()
  sketchbook.read_saved(text) else Sketchbook()
}

pub fn keep(seen: [Sketch]) {
  for sketch in seen {
    if @book.has_one_like(sketch) { continue }

    // A prize goes first, so that no sketch takes the room that it needs.
    prizes.save_unsaved()
    @saved.change(kept => kept.add(sketch))
    if @saved.has_failed { save_with_stored() }
  }
}

// After a failed save, a slot won't save over another tab's sketches, so this joins the two.
fn save_with_stored() {
  text = Storage.get(:local, storage_key)
  if text == @joined_text { return }
  @joined_text = text
  var joined = stored()
  for sketch in @book.sketches { joined.add(sketch) }
  @saved.set(joined)
}
