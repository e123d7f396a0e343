// Keeps the sketchbook in the browser.
import storage
import ../rules/sketchbook { Sketch, Sketchbook }

const storage_key = "sketchbook"

// She sketches on many frames, so a failed save is reported in the sketchbook and not by a notice.
live saved =
  storage.slot(storage_key, Sketchbook(), from_text: sketchbook.read_saved, shows_notice: false)

pub live book = @saved.value
pub live is_unsaved = @saved.has_failed

pub fn erase() { _ = Storage.set(:local, storage_key, none) }

pub fn forget_unsaved() {
  if @saved.has_failed { @saved.set(stored()) } else { @saved.read_again() }
}

fn stored() -> Sketchbook {
  text = Storage.get(:local, storage_key) else return Sketchbook()
  sketchbook.read_saved(text) else Sketchbook()
}

pub fn keep(seen: [Sketch]) {
  for sketch in seen {
    if not @book.has_one_like(sketch) { @saved.change(kept => kept.add(sketch)) }
  }
}
