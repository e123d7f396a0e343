// The prizes that she has taken, which are kept in the browser under their courts' names. A built
// courtyard's is kept there too, under a name that's new each time that it's sealed.
import icons { Icon }
import json { Json }
import storage
import widgets/toasts
import ../park/courts { Court }
import ../park/courtyard
import ../park/park
import ../rules/visitor { Visitor }
import ./links
import ./plot
import ./restart
import ./visit

data Taken { courts: List<Text> = [] }
Taken is Json

const storage_key = "prizes"

live taken = storage.slot(storage_key, Taken {})
live other_tabs = storage.watch(storage_key, on.outside_change: save_unsaved())

pub live courts_left = courts.all.filter(court => not is_taken(court))
pub live count = courts.all.size - @courts_left.size
live built_prize = if plot.waiting_prize is none { none } else { visit.built.prize() }

pub live untaken = @courts_left.map(court => park.prize_of(court))
  + if @built_prize is some(prize) { [prize] } else { [] }

pub live jewels_left = @untaken.map(prize => prize.jewel)

pub fn is_taken(court: Court) -> Bool { has_taken(court.exhibit.name) }
pub fn has_taken(name: Str) -> Bool { @taken.value.courts.has(name) }

pub fn take_any_touched_by(walker: Visitor) {
  if plot.waiting_prize is some(waiting) and walker.touches(:ball(courtyard.jewel)) {
    match waiting {
      :of_link => links.set_guest_prize_taken(true)
      :her_own(name) => keep(name)
    }

    announce(visit.built.design.name)
  }

  court =
    @courts_left.first_where(left => walker.touches(:ball(park.prize_of(left).jewel))) else return
  keep(court.exhibit.name)
  announce(court.exhibit.name)
}

fn keep(take name: Text) {
  @taken.change(saved => saved.courts.push(name))
  save_unsaved()
}

fn announce(place: Str) {
  toasts.show("You took the prize from {place}.", kind: :success)
}

// Removing a key takes no room, so it works when the storage is full.
pub fn put_back() { _ = Storage.set(:local, storage_key, none) }

// After a failed save, a slot holds on to its own value, and won't save it over another tab's. So
// this joins the two, unless that tab has started over.
pub fn save_unsaved() {
  restart.catch_up()
  if @taken.has_failed {
    saved = stored().courts
    @taken.set(Taken { courts: saved + @taken.value.courts.filter(name => not saved.has(name)) })
  }

  // Her courtyard may be waiting for room too. It's far larger, so it goes second.
  plot.save_unsaved()
}

// Only `set` makes a slot let go of what it couldn't save.
pub fn forget_unsaved() {
  if @taken.has_failed { @taken.set(stored()) } else { @taken.read_again() }
}

fn stored() -> Taken {
  text = Storage.get(:local, storage_key) else return Taken {}
  json.try_decode<Taken>(text) else Taken {}
}

pub view Prizes() {
  <nav class="prizes" aria-label="Courtyards">
    for court in courts.all key court.exhibit.name {
      label = "Go to {court.exhibit.name}{if is_taken(court) { " (prize taken)" } else { "" }}"
      <button
        class="plain"
        class.taken={is_taken(court)}
        aria-label={label}
        data-tip={label}
        on.click={visit.go_to(court.exhibit.plot.doorstep())}
      >
        <Icon name={if is_taken(court) { icons.sparkle } else { icons.lock }}/>
      </button>
    }
    <p>"{@count} of {courts.all.size} prizes"</p>
  </nav>
}
