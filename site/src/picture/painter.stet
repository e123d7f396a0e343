// Puts a scene on a canvas.
import browser
import ../park/color { white }
import ./outline { Pixel }
import ./scene { Scene }
import ./shape { Paint, Shape }

pub fn paint(pen: CanvasRenderingContext2D, scene: Scene) {
  pen.line_join = :round
  for drawn in scene.ground { paint_shape(pen, drawn) }

  pen.global_alpha = 0.2
  pen.fill_style = shape.shade.css()
  pen.begin_path()
  for shadow in scene.shadows { trace_outline(pen, shadow) }
  pen.fill()

  for drawn in scene.standing { paint_shape(pen, drawn) }
  for drawn in scene.foremost { paint_shape(pen, drawn) }
}

fn paint_shape(pen: CanvasRenderingContext2D, drawn: Shape) {
  pen.global_alpha = drawn.opacity
  load(pen, drawn.paint)
  pen.begin_path()
  trace_outline(pen, drawn.outline)
  pen.fill()
  if drawn.edge is some(color) {
    pen.stroke_style = color.css()
    pen.stroke()
  }
}

fn trace_outline(pen: CanvasRenderingContext2D, pixels: [Pixel]) {
  last = pixels.last() else return
  pen.move_to(last.x, last.y)
  for pixel in pixels { pen.line_to(pixel.x, pixel.y) }
}

fn load(pen: CanvasRenderingContext2D, chosen: Paint) {
  match chosen {
    :flat(color) => pen.fill_style = color.css()
    :ball(at, radius, color) => {
      (lit, shaded) = (color.mixed(white, 0.55), color.mixed(shape.shade, 0.45))
      gradient = pen.create_radial_gradient(at.x, at.y, 0, at.x, at.y, radius)
      load_gradient(pen, gradient, [lit.css(), color.css(), shaded.css()])
    }
    :glow(at, radius, color) => {
      gradient = pen.create_radial_gradient(at.x, at.y, 0, at.x, at.y, radius)
      load_gradient(pen, gradient, [color.css(), color.css(opacity: 0.0)])
    }
    :fade(solid_y, clear_y, color) => {
      gradient = pen.create_linear_gradient(0, solid_y, 0, clear_y)
      load_gradient(pen, gradient, [color.css(), color.css(opacity: 0.0)])
    }
  }
}

fn load_gradient(pen: CanvasRenderingContext2D, gradient: CanvasGradient, stops: [Text]) {
  for index, stop in stops {
    gradient.add_color_stop(F64(index) / F64(stops.size - 1), stop)
  }

  pen.fill_style = gradient
}
