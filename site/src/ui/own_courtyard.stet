// Her own courtyard, as the browser keeps it.
import widgets/toasts
import ../play/writing { Kept }

pub const storage_key = "courtyard"

pub var kept = Kept {}
pub var is_unsaved = false

// What the storage held when this tab last read it or saved to it.
var known_text: Text? = none

// The storage holds a courtyard that this tab hasn't read.
pub fn is_stale() -> Bool { Storage.get(:local, storage_key) != @known_text }

// The latest change wins, so this drops one that's unsaved.
pub fn read_again() {
  text = Storage.get(:local, storage_key)
  (@kept, @known_text, @is_unsaved) = (writing.read_saved(text else ""), text, false)
}

pub fn keep(take next: Kept) {
  was_unsaved = @is_unsaved
  @kept = next
  save()
  if @is_unsaved and not was_unsaved {
    toasts.show("There's no room to save your courtyard in this browser.", kind: :warning)
  }
}

pub fn save_unsaved() {
  if @is_unsaved { save() }
}

fn save() {
  text = @kept.text()
  @is_unsaved = not Storage.set(:local, storage_key, text)
  if not @is_unsaved { @known_text = text }
}
