// The prizes that she has taken, as the browser keeps them.
import json { Json }
import storage
import ./slots

// One of the five goes by its name, and a built one by the name that plot.stet gives it.
data Taken { names: List<Text> = [] }

// Visitors' browsers have them under this older word.
Taken is Json { names as "courts" }

pub const storage_key = "prizes"

live taken = storage.slot(storage_key, Taken {})
live recovery = slots.recovery(@taken, storage_key, Taken {}, json.try_decode<Taken>)

pub fn has(name: Str) -> Bool { @taken.value.names.has(name) }
pub fn add(take name: Text) { @taken.change(saved => saved.names.push(name)) }

// They're joined with any that another tab has saved since.
pub fn save_unsaved() {
  if not @taken.has_failed { return }
  saved = @recovery.stored().names
  @taken.set(Taken { names: saved + @taken.value.names.filter(name => not saved.has(name)) })
}

pub fn forget_unsaved() { @recovery.forget_unsaved() }

// Removing a key takes no room, so it works when the storage is full.
pub fn erase() { _ = Storage.set(:local, storage_key, none) }
