// The prizes that she has taken, which are kept in the browser under their courts' names.
import icons { Icon }
import json { Json }
import storage
import widgets/toasts
import ../park/courts { Court }
import ../park/park
import ../rules/visitor { Visitor }
import ./visit

data Taken { courts: List<Text> = [] }
Taken is Json

live taken = storage.slot("prizes", Taken {})

pub live courts_left = courts.all.filter(court => not is_taken(court))
pub live count = courts.all.size - @courts_left.size
pub live untaken = @courts_left.map(court => park.prize_of(court))
pub live jewels_left = @untaken.map(prize => prize.jewel)

pub fn is_taken(court: Court) -> Bool { @taken.value.courts.has(court.exhibit.name) }

pub fn take_any_touched_by(walker: Visitor) {
  court =
    @courts_left.first_where(left => walker.touches(:ball(park.prize_of(left).jewel))) else return
  name = court.exhibit.name
  @taken.change(saved => saved.courts.push(name))
  toasts.show("You took the prize from {name}.", kind: :success)
}

pub fn put_back() { @taken.set(Taken {}) }

pub view Prizes() {
  <nav class="prizes" aria-label="Courtyards">
    for court in courts.all key court.exhibit.name {
      label = "Go to {court.exhibit.name}{if is_taken(court) { " (prize taken)" } else { "" }}"
      <button
        class="plain"
        class.taken={is_taken(court)}
        aria-label={label}
        data-tip={label}
        on.click={visit.go_to(court.exhibit.plot.doorstep())}
      >
        <Icon name={if is_taken(court) { icons.sparkle } else { icons.lock }}/>
      </button>
    }
    <p>"{@count} of {courts.all.size} prizes"</p>
  </nav>
}
