// The prizes that are left, and taking one.
import icons { Icon }
import widgets/toasts
import ../park/courts { Court }
import ../park/courtyard
import ../park/park
import ../rules/visitor { Visitor }
import ./links
import ./plot
import ./saving
import ./taken_prizes
import ./visit

pub live courts_left = courts.all.filter(court => not is_taken(court))
pub live count = courts.all.size - @courts_left.size
live built_prize = if plot.waiting_prize is none { none } else { visit.built.prize() }

pub live untaken = @courts_left.map(court => park.prize_of(court))
  + if @built_prize is some(prize) { [prize] } else { [] }

pub live jewels_left = @untaken.map(prize => prize.jewel)

pub fn is_taken(court: Court) -> Bool { taken_prizes.has(court.exhibit.name) }

pub fn take_any_touched_by(walker: Visitor) {
  if plot.waiting_prize is some(waiting) and walker.touches(:ball(courtyard.jewel)) {
    match waiting {
      :of_link => links.set_guest_prize_taken(true)
      :her_own(name) => saving.keep_prize(name)
    }

    announce(visit.built.design.name)
  }

  court =
    @courts_left.first_where(left => walker.touches(:ball(park.prize_of(left).jewel))) else return
  saving.keep_prize(court.exhibit.name)
  announce(court.exhibit.name)
}

fn announce(place: Str) {
  toasts.show("You took the prize from {place}.", kind: :success)
}

pub view Prizes() {
  <nav class="prizes" aria-label="Courtyards">
    for court in courts.all key court.exhibit.name {
      label = "Go to {court.exhibit.name}{if is_taken(court) { " (prize taken)" } else { "" }}"
      <button
        class="plain"
        class.taken={is_taken(court)}
        aria-label={label}
        data-tip={label}
        on.click={visit.go_to(court.exhibit.plot.doorstep())}
      >
        <Icon name={if is_taken(court) { icons.sparkle } else { icons.lock }}/>
      </button>
    }
    <p>"{@count} of {courts.all.size} prizes"</p>
  </nav>
}
