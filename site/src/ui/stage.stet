// The canvas that shows the slice. A tap on it walks there, and a drag looks around.
import browser
import extra/gestures
import ../park/courtyard
import ../picture/camera { Screen }
import ../picture/outline { Pixel }
import ../picture/painter
import ../picture/scene
import ../picture/vector { Vector }
import ../play/sketching
import ../rules/visitor { at_gate }
import ./prizes
import ./restart
import ./saving
import ./sketches
import ./visit

const radians_per_pixel = 0.005

// A tap near the horizon would otherwise send her along the hedge for minutes.
const longest_walk = 3000.0

var screen = Screen { width: 0.0, height: 0.0 }
var pixel_ratio = 1.0

fn measure(canvas: HTMLCanvasElement) {
  @screen = Screen { width: F64(canvas.client_width), height: F64(canvas.client_height) }
  @pixel_ratio = min(window.device_pixel_ratio, 2.0)
}

// Starting over can empty the book without moving her, and she then sketches from the gate again.
live is_starting = visit.walker == at_gate and sketches.book.sketches.is_empty()

task repaint {
  restart on visit.viewpoint,
    visit.built_parts,
    visit.is_trying,
    prizes.jewels_left,
    @screen,
    @pixel_ratio,
    @is_starting

  await next_draw()
  paint_and_sketch()
}

fn paint_and_sketch() {
  restart.catch_up()
  if @screen.width == 0.0 or @screen.height == 0.0 { return }
  pen = document.element("canvas#park").get_context("2d") else return
  pen.set_transform(@pixel_ratio, 0, 0, @pixel_ratio, 0, 0)
  stand_in = if visit.is_trying { courtyard.jewel } else { none }
  composed = scene.compose(
    visit.viewpoint,
    prizes.jewels_left,
    @screen,
    built: visit.built_parts,
    stand_in: stand_in,
  )
  painter.paint(pen, composed)
  saving.keep_sketches(sketching.of_all(composed.exhibits_in_sight, visit.walker))
}

fn walk_toward(pixel: Pixel) {
  ground = visit.viewpoint.camera(@screen).ground_under(pixel) else return
  offset = ground - Vector(0, visit.walker.north, 0)
  walk = offset * min(longest_walk / offset.length(), 1.0)
  visit.walk_by(walk.across.round().to_int_clamped(), walk.north.round().to_int_clamped())
}

pub view Stage() {
  var pointers = gestures.Pointers.new()

  <canvas
    id="park"
    role="img"
    tabindex="-1"
    aria-label="Your slice of the park"
    width={(@screen.width * @pixel_ratio).to_int_clamped()}
    height={(@screen.height * @pixel_ratio).to_int_clamped()}
    on.mount={ResizeObserver(_ => measure(element)).observe(element)}
    on.pointerdown={if event.button == 0 { @pointers.press(event) }}
    on.pointermove={
      if @pointers.move(event) is some(motion) { visit.look_by(-motion.dx * radians_per_pixel) }
    }
    on.pointerup={if @pointers.lift(event) { walk_toward(Pixel { x: event.x, y: event.y }) }}
    on.pointercancel={@pointers.cancel(event)}
  ></canvas>
}
