// Finds where the picture shows some of the park's parts, however it draws them, by seeing what
// changes when they're given another color.
import ../park/color { Color }
import ../park/exhibit { Part }
import ../park/park
import ./camera { Screen }
import ./outline { Frame, Pixel }
import ./rays
import ./scene { Scene, Viewpoint }
import ./shape { Shape }

// It's over three pixels each way, or else that long and drawn with a line.
pub fn can_be_seen(drawn: Shape) -> Bool {
  frame = Frame.around(drawn.outline)
  (width, height) = (frame.right - frame.left, frame.bottom - frame.top)
  min(width, height) > 3.0 or (max(width, height) > 3.0 and drawn.edge is not none)
}

fn painted(composed: Scene) -> List<Shape> { composed.standing + composed.foremost }

fn is_solid(drawn: Shape) -> Bool {
  drawn.opacity > 0.5 and drawn.paint is :flat(_) | :ball(_, _, _)
}

// Some pixels of `area` at which these parts are drawn, with nothing else over them or right beside
// them. The parts are given by their positions in `park.parts + built`.
pub fn pixels_of(
  chosen: [Int],
  viewpoint: Viewpoint,
  screen: Screen,
  area: Frame,
  built: [Part] = [],
) -> List<Pixel> {
  var all = park.parts + built
  for index in chosen { all[index].color = Color(0xff00ff) }
  jewels = park.verified.prizes.map(prize => prize.jewel)
  plain = painted(scene.compose(viewpoint, jewels, screen, built: built))
  (fixed, movable) = (all[..park.parts.size], all[park.parts.size..])
  marked = painted(scene.compose(viewpoint, jewels, screen, parts: fixed, built: movable))

  var pixels = List<Pixel>(), nearer = List<Shape>()
  for index, drawn in reverse plain {
    if not is_solid(drawn) { continue }
    if drawn == marked[index] {
      nearer.push(drawn)
      continue
    }

    corners = area.clip(drawn.outline)
    if not can_be_seen(Shape { ..drawn, outline: corners }) { continue }
    for pixel in spread_over(corners) {
      around = rays.near(pixel)
      if not nearer.any(other => around.any(nearby => outline.overlap(other.outline, [nearby]))) {
        pixels.push(pixel)
      }
    }
  }

  pixels
}

fn spread_over(corners: [Pixel]) -> List<Pixel> {
  middle = outline.middle_of(corners) else return []
  [middle] + corners.flat_map(
    corner => [0.2, 0.4, 0.6, 0.8, 0.98].map(share => middle + (corner - middle) * share)
  )
}
