// The plans that walls are dragged on. Their units are centimeters.
import icons { Icon }
import extra/gestures
import widgets/tabs
import ../park/courtyard
import ../play/drafting { Axis, Drag, Mark, Plan, Pointer, bin_right, bin_up }
import ../play/words
import ../rules/design { Edit, Extent, Wall, plot_reach, prize_room }

const sheet_reach = 600
const sheet_height = sheet_reach - bin_up.low

pub view Plans(walls: [Extent], chosen: Size?, on.choose: Size?, on.edit: Edit) {
  var plan = Plan.east_north
  var is_drawing = false
  var pointers = gestures.Pointers.new()
  var drag: Drag? = none

  live wanted = @drag?.wanted()
  live preview = match @wanted {
    some(:add(wall) | :change(_, wall)) => some(wall)
    else => none
  }

  // The smallest are drawn last, since they're the ones that a press picks.
  live layers = List
    .filled_by(walls.size, index => Size(index))
    .sorted_by(index => (-@plan.area(walls[index]), index == chosen))

  // Another tab may change the walls in the middle of a drag.
  task let_go {
    restart on walls, @plan

    @drag = none
  }

  // A second finger drops the drag, and no other starts until all have lifted.
  fn press(event: PointerEvent) {
    @pointers.press(event)
    @drag = none
    if @pointers.count() > 1 { return }

    from = pointer_of(event)
    pressed = if @is_drawing { @plan.draw_from(from) } else { @plan.press(from, walls, chosen) }
    on.choose(pressed.index)
    @drag = pressed
  }

  fn release(event: PointerEvent) {
    @pointers.lift(event)
    asked = @wanted
    @drag = none
    if asked is some(change) {
      @is_drawing = false
      on.edit(change)
    }
  }

  // Here the left and right keys choose a plan, and don't walk.
  <div
    class="bar"
    on.keydown={if event.key is "ArrowLeft" | "ArrowRight" { event.stop_propagation() }}
  >
    <tabs.Tabs
      id="plans"
      aria-label="Plans"
      items={Plan.all}
      selected={@plan}
      on.select={@plan = value}
    >
      view label(shown) { {shown.label} }
    </tabs.Tabs>
    <button
      class="ghost icon"
      aria-label="Draw a wall"
      data-tip="Draw a wall, even over another"
      aria-pressed={@is_drawing}
      on.click={@is_drawing = not @is_drawing}
    >
      <Icon name={icons.pencil}/>
    </button>
  </div>
  <tabs.Panel id="plans">
    <svg
      class="plan"
      viewBox="{-sheet_reach} {-sheet_reach} {2 * sheet_reach} {sheet_height}"
      role="img"
      aria-label="{@plan.label} plan"
      on.pointerdown={if event.button == 0 { press(event) }}
      on.pointermove={if edit @drag is some(held) { held.follow(pointer_of(event)) }}
      on.pointerup={release(event)}
      on.pointercancel={
        @pointers.cancel(event)
        @drag = none
      }
    >
      <Sheet plan={@plan} is_over_bin={@wanted is some(:remove(_))}/>
      for index in @layers {
        color = courtyard.color_of(walls[index])
        <g
          class="wall"
          class.chosen={index == chosen}
          fill="rgb({color.red} {color.green} {color.blue})"
        >
          <Outline plan={@plan} wall={walls[index]}/>
        </g>
      }
      if @preview is some(wall) {
        <g class="preview" class.refused={not is_allowed(wall)}>
          <Outline plan={@plan} wall={wall}/>
        </g>
      } else if chosen is some(index) {
        for side, handle in @plan.handles(walls[index]) key side {
          <circle class="handle" cx={handle.at.right} cy={-handle.at.up} r="26"/>
        }
      }
    </svg>
    <small class="readout">
      if @preview is some(wall) {
        {words.wall(wall)}
      } else {
        "Drag on open ground to add a wall. Drag a wall to move it, and its dots to stretch it."
      }
    </small>
  </tabs.Panel>
}

fn pointer_of(event: PointerEvent) -> Pointer {
  scale = F64(2 * sheet_reach) / event.width
  at = Mark {
    right: (event.x * scale).round().to_int_clamped() - sheet_reach,
    up: sheet_reach - (event.y * scale).round().to_int_clamped(),
  }

  is_mouse = not event.touch and not event.pen
  Pointer { id: event.id, is_mouse, x: event.client_x, y: event.client_y, at }
}

fn is_allowed(wall: Extent) -> Bool {
  _ = Wall(wall) catch _ { return false }
  true
}

view Outline(plan: Plan, wall: Extent) {
  (right, up) = (plan.right.span_of(wall), plan.up.span_of(wall))

  <rect
    x={min(right.low, right.high)}
    y={-max(up.low, up.high)}
    width={right.length().abs()}
    height={up.length().abs()}
  />
}

// The plot, with a line every meter, the prize's room, the four directions and the bin.
view Sheet(plan: Plan, is_over_bin: Bool) {
  <rect
    class="ground"
    x={-plot_reach}
    y={-plot_reach}
    width={2 * plot_reach}
    height={2 * plot_reach}
  />
  for meter in -4..=4 {
    <line x1={meter * 100} x2={meter * 100} y1={-plot_reach} y2={plot_reach}/>
    <line y1={meter * 100} y2={meter * 100} x1={-plot_reach} x2={plot_reach}/>
  }
  <rect
    class="middle"
    x={-prize_room}
    y={-prize_room}
    width={2 * prize_room}
    height={2 * prize_room}
  />
  <text y="-535">{plan.up.ahead}</text>
  <text y="565">{plan.up.behind}</text>
  <text transform="rotate(90)" y="-535">{plan.right.ahead}</text>
  <text transform="rotate(-90)" y="-535">{plan.right.behind}</text>
  <g class="bin" class.over={is_over_bin}>
    <rect
      x={bin_right.low}
      y={-bin_up.high}
      width={bin_right.length()}
      height={bin_up.length()}
      rx="30"
    />
    <text y={15 - bin_up.middle()}>"Drop a wall here to remove it"</text>
  </g>
}
