// Starting over, which every open tab does together. The browser's storage counts how often it has
// been done, so that even a tab that slept through it finds out.
import browser
import storage
import ../rules/visitor { at_gate }
import ./held_keys
import ./links
import ./sketches
import ./taken_prizes
import ./visit

const count_key = "restarts"

var known_count = stored_count()
live other_tabs = storage.watch(count_key, on.outside_change: catch_up())

// This carries the news when the storage has no room for the count.
var channel: BroadcastChannel? = none

task listen {
  // A browser that blocks storage may refuse this too.
  opened = BroadcastChannel(count_key) catch _ { return }
  @channel = opened
  loop {
    _ = await opened.next_message()
    begin_again()
  }
}

fn stored_count() -> Int { Storage.get(:local, count_key)?.to_int() else 0 }

// Erasing the sketchbook makes room for the count, and no tab sees a prize put back before that.
pub fn start_over() {
  sketches.erase()
  if not Storage.set(:local, count_key, "{stored_count() + 1}") and @channel is some(opened) {
    opened.post_message("start over")
  }

  @known_count = stored_count()
  taken_prizes.erase()
  begin_again()
}

// Follows any other tab that has started over.
pub fn catch_up() {
  count = stored_count()
  if count == @known_count { return }
  @known_count = count
  begin_again()
}

fn begin_again() {
  taken_prizes.forget_unsaved()
  sketches.forget_unsaved()
  held_keys.release_all()
  visit.go_to(at_gate)
  links.set_guest_prize_taken(false)
}
