// The panel where she builds. It takes the plaque's place, so that the park stays in view.
import icons { Icon }
import widgets/toasts
import ../park/courts
import ../park/courtyard
import ../play/drafting { Axis }
import ../play/words
import ../rules/design { Edit, Extent }
import ./building
import ./plans { Plans }
import ./plot_plaque { Actions, Status }
import ./visit

pub view Workshop() {
  var chosen_index: Size? = none

  live walls = visit.built.design.walls.map(wall => wall.extent)
  live chosen = if @chosen_index is some(index) and index < @walls.size { index } else { none }

  // Whichever wall she has just added or changed is the chosen one.
  fn make(wanted: Edit) {
    if not building.make(wanted) { return }
    @chosen_index = match wanted {
      :add(_) => @walls.size - 1
      :change(index, _) => index
      else => none
    }
  }

  <section
    class="workshop panel"
    class.unbuilt={@walls.is_empty()}
    aria-label="Building"
    tabindex="-1"
  >
    <header>
      <h2>"Build"</h2>
      <button class="ghost" disabled={not building.can_undo} on.click={building.undo_edit()}>
        <Icon name={icons.undo_2}/>"Undo"
      </button>
      <button on.click={building.close_workshop()}>"Done"</button>
    </header>
    <div class="actions"><Actions/></div>
    // Only that one row comes before the plan, so that all of it shows without scrolling.
    <Plans walls={@walls} chosen={@chosen} on.choose={@chosen_index = value} on.edit={make(value)}/>
    <Status/>
    <div class="copies" role="group" aria-label="Start from a copy">
      <span>"Start from"</span>
      for court in courts.all key court.exhibit.name {
        <button
          class="small"
          aria-label="Start from {court.exhibit.name}"
          on.click={make(courtyard.copy_of(court))}
        >
          {court.exhibit.name}
        </button>
      }
    </div>
    <label class="name">
      "Name"
      <input value={visit.built.design.name} on.change={_ = building.make(:rename(value))}/>
    </label>
    <select aria-label="Wall" value={@chosen else -1} on.change={@chosen_index = Size.of(value)}>
      <option value="-1">"A new wall ({@walls.size} of {design.most_walls} built)"</option>
      for index, wall in @walls key index {
        <option value={index}>"{index + 1}: {words.wall(wall)}"</option>
      }
    </select>
    <WallForm walls={@walls} chosen={@chosen} on.edit={make(value)}/>
  </section>
}

view WallForm(walls: [Extent], chosen: Size?, on.edit: Edit) {
  var typed = drafting.as_typed(drafting.first_wall)

  live shown = chosen.map(index => walls[index])

  task follow_choice {
    restart on @shown

    if @shown is some(wall) { @typed = drafting.as_typed(wall) }
  }

  fn submit(index: Size?) {
    extent = drafting.read_typed(@typed) else return toasts.show(
      "Give each from and to as a whole number of centimeters.",
      kind: :warning,
    )

    on.edit(if index is some(at) { :change(at, extent) } else { :add(extent) })
  }

  <form on.submit={submit(chosen)}>
    <div class="spans">
      for row, axis in Axis.all key row {
        <span>{axis.label}</span>
        // These aren't numeric fields, since some phones' number pads have no minus sign.
        <input aria-label="{axis.label} from" autocomplete="off" value={edit @typed[2 * row]}/>
        <span>"to"</span>
        <input aria-label="{axis.label} to" autocomplete="off" value={edit @typed[2 * row + 1]}/>
        <span>"cm"</span>
      }
    </div>
    <div class="wall-buttons">
      if chosen is some(index) {
        <button>"Change wall"</button>
        <button type="button" on.click={submit(none)}>"Add wall"</button>
        <button type="button" on.click={on.edit(:remove(index))}>"Remove wall"</button>
      } else {
        <button>"Add wall"</button>
      }
    </div>
  </form>
}
