// After a failed save, a slot holds on to its own value and stops following the storage. Its owner
// then has to join the two, or let go of its own.
import json { Json }
import storage

pub helper recovery<T: Json + Copy + Owned>(
  slot: storage.slot<T>,
  key: Str,
  empty: T,
  from_text: fn(Str) -> T?,
) {
  pub fn stored() -> T {
    text = Storage.get(:local, key) else return empty
    from_text(text) else empty
  }

  // Only `set` makes a slot let go of what it couldn't save.
  pub fn forget_unsaved() {
    if slot.has_failed { slot.set(stored()) } else { slot.read_again() }
  }
}
