// The open sketchbook, which has a page for each exhibit.
import icons { Icon }
import widgets/dialog
import widgets/tabs
import ../park/exhibit { Exhibit }
import ../park/park
import ../picture/study
import ../play/sketching
import ../play/words
import ../rules/visitor { Visitor }
import ./drawing { Drawing, caption }
import ./sketches
import ./visit

const page_numbers: List<Int> = List.filled_by(park.exhibits.size, number => number)

pub view SketchbookDialog(on.close) {
  var open_at: Int = visit.nearest

  <dialog.Dialog class="sketchbook" aria-label="Sketchbook" on.close={on.close()}>
    <header>
      <h2>"Sketchbook"</h2>
      <button class="ghost icon" aria-label="Close" on.click={on.close()}>
        <Icon name={icons.x}/>
      </button>
    </header>
    <tabs.Tabs
      id="pages"
      aria-label="Exhibits"
      is_vertical={true}
      items={page_numbers}
      selected={@open_at}
      on.select={@open_at = value}
    >
      view label(number) {
        name = park.exhibits[number].name
        <span>{name}</span>
        " "
        <small>"{sketches.book.page(name).size}"</small>
      }
    </tabs.Tabs>
    <tabs.Panel id="pages">
      <Leaf
        shown={park.exhibits[@open_at]}
        on.travel={
          visit.go_to(value)
          on.close()
        }
      />
    </tabs.Panel>
  </dialog.Dialog>
}

view Leaf(shown: Exhibit, on.travel: Visitor) {
  live studies = study.of_page(sketches.book, shown)

  <header>
    <h3>{shown.name}</h3>
    <button on.click={on.travel(shown.plot.doorstep())}>
      <Icon name={icons.map_pin}/>"Go there"
    </button>
  </header>
  <p>{shown.note}</p>
  if sketches.is_unsaved {
    <p class="alert warning">"This browser couldn't save your latest sketches."</p>
  }
  if @studies.is_empty() {
    <p class="empty">
      "This page is blank. Come within {sketching.range_meters} meters, and turn the slice to fill it."
    </p>
  } else {
    <ul class="studies">
      for index, drawn in @studies key index {
        <li>
          <button class="plain" on.click={on.travel(drawn.sketch.place())}>
            <Drawing drawn={drawn}/>
            <span aria-hidden="true">{caption(drawn)}</span>
            <small>"turned {words.exact_angle(drawn.sketch.turn)}"</small>
          </button>
        </li>
      }
    </ul>
    <small class="muted">"Choose a sketch to stand where you drew it."</small>
  }
}
