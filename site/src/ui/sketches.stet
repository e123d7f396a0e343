// Her sketchbook, as the browser keeps it.
import storage
import ../rules/sketchbook { Sketch, Sketchbook }
import ./slots

pub const storage_key = "sketchbook"

// She sketches on many frames, so a failed save is reported in the sketchbook and not by a notice.
live saved =
  storage.slot(storage_key, Sketchbook(), from_text: sketchbook.read_saved, shows_notice: false)

live recovery = slots.recovery(@saved, storage_key, Sketchbook(), sketchbook.read_saved)

// The stored book that her unsaved sketches were last joined with, which is slow for a large one.
var joined_text: Text? = none

pub live book = @saved.value
pub live is_unsaved = @saved.has_failed

pub fn is_any_stored() -> Bool { Storage.get(:local, storage_key) is not none }

pub fn add(sketch: Sketch) {
  @saved.change(kept => kept.add(sketch))
  if @saved.has_failed { save_with_stored() }
}

// After a failed save, a slot won't save over another tab's sketches, so this joins the two.
fn save_with_stored() {
  text = Storage.get(:local, storage_key)
  if text == @joined_text { return }
  @joined_text = text
  var joined = @recovery.stored()
  for sketch in @book.sketches { joined.add(sketch) }
  @saved.set(joined)
}

pub fn forget_unsaved() { @recovery.forget_unsaved() }
pub fn erase() { _ = Storage.set(:local, storage_key, none) }
