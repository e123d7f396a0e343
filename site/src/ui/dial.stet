// A chart of the plane that the slice turns in, with east to the right and ana at the top. It looks
// along the hinge, so the whole slice is one line. Its units are centimeters.
import ../park/exhibit { Part }
import ../park/park
import ../rules/angle { degree, fine }
import ./visit

pub view Dial() {
  var is_held = false

  live cutting = visit.walker.slice
  live north = visit.walker.north
  live level_with_her = level_with(@north, park.parts) + level_with(@north, visit.built_parts)
  live nearest = if visit.is_at_plot {
    visit.built_parts
  } else {
    park.exhibits[visit.nearest].parts
  }

  <svg
    class="dial"
    viewBox="-900 -620 1800 1240"
    role="img"
    aria-label="Your slice as a line, among the things around you"
    on.pointerdown={
      @is_held = event.button == 0
      if @is_held { point_slice(event) }
    }
    on.pointermove={if @is_held { point_slice(event) }}
    on.pointerup={@is_held = false}
    on.pointercancel={@is_held = false}
  >
    <g transform="scale(1 -1) translate({-@cutting.fine_east / fine} {-@cutting.fine_ana / fine})">
      <g class="nearest"><Outlines parts={@nearest}/></g>
      <g class="level"><Outlines parts={@level_with_her}/></g>
    </g>
    <g class="needle" transform="rotate({-F64(@cutting.turn) / F64(degree)})">
      <line x1="-1100" x2="1100"/>
      <circle cx="440" r="48"/>
    </g>
    <circle class="her" r="40"/>
    <text x="40" y="-505">"ana"</text>
    <text x="40" y="585">"kata"</text>
    <text x="-870" y="-40">"west"</text>
    <text x="870" y="-40" text-anchor="end">"east"</text>
  </svg>
}

fn level_with(north: Int, parts: [Part]) -> List<Part> {
  parts.filter(part => part.solid.bounds().north.has(north))
}

fn point_slice(event: PointerEvent) {
  radians = (event.height / 2.0 - event.y).atan2(event.x - event.width / 2.0)
  visit.turn_to(angle.turned(0, radians.to_degrees().round().to_int_clamped() * degree))
}

view Outlines(parts: [Part]) {
  for index, part in parts key index {
    (red, green, blue) = (part.color.red, part.color.green, part.color.blue)
    <g fill="rgb({red} {green} {blue})">
      match part.solid {
        :box(box) => <rect
          x={box.east.low}
          y={box.ana.low}
          width={box.east.length()}
          height={box.ana.length()}
        />
        :ball(ball) => <circle cx={ball.east} cy={ball.ana} r={ball.radius}/>
      }
    </g>
  }
}
