// Keeps the sketchbook in the browser.
import storage
import ../rules/sketchbook { Sketch, Sketchbook }

// She sketches on many frames, so a failed save is reported in the sketchbook and not by a notice.
live saved =
  storage.slot("sketchbook", Sketchbook(), from_text: sketchbook.read_saved, shows_notice: false)

pub live book = @saved.value
pub live is_unsaved = @saved.has_failed

pub fn clear() { @saved.set(Sketchbook()) }

pub fn keep(seen: [Sketch]) {
  for sketch in seen {
    if not @book.has_one_like(sketch) { @saved.change(kept => kept.add(sketch)) }
  }
}
