// The canvas that shows the slice.
import browser
import ../park/park
import ../picture/camera { Screen }
import ../picture/painter
import ../picture/scene { Viewpoint }

var screen = Screen { width: 0.0, height: 0.0 }
var pixel_ratio = 1.0

fn measure(canvas: HTMLCanvasElement) {
  @screen = Screen { width: F64(canvas.client_width), height: F64(canvas.client_height) }
  @pixel_ratio = min(window.device_pixel_ratio, 2.0)
}

pub view Stage(viewpoint: Viewpoint) {
  task repaint {
    run while @screen.width > 0.0 and @screen.height > 0.0
    restart on viewpoint, @screen, @pixel_ratio

    await next_draw()
    pen = document.element("canvas#park").get_context("2d") else return
    pen.set_transform(@pixel_ratio, 0, 0, @pixel_ratio, 0, 0)
    jewels = park.verified.prizes.map(prize => prize.jewel)
    painter.paint(pen, scene.compose(viewpoint, jewels, @screen))
  }

  <canvas
    id="park"
    role="img"
    aria-label="Your slice of the park"
    width={(@screen.width * @pixel_ratio).to_int_clamped()}
    height={(@screen.height * @pixel_ratio).to_int_clamped()}
    on.mount={ResizeObserver(_ => measure(element)).observe(element)}
  ></canvas>
}
