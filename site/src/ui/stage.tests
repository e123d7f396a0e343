// These read the page's own canvas. The first compares it with a slow model of painting a scene.
import test_tabs { BoundingBox, BrowserTab, TestColor, css, wait }
import ../helpers { angle, canvas, enter_park, hold, position, quarter_turn }
import ../park/color { Color, white }
import ../park/courts
import ../park/park
import ../picture/camera { Screen }
import ../picture/outline { Frame, Pixel }
import ../picture/scene { Scene, Viewpoint }
import ../picture/shape { Paint, Shape, shade }
import ../picture/spotting
import ../picture/vector { Vector }
import ../rules/visitor { Visitor, at_gate }

with test_tabs

const full_size = Screen { width: 1280.0, height: 800.0 }

fn distance(a: Pixel, b: Pixel) -> F64 { (a.x - b.x).hypot(a.y - b.y) }

// A paint's color and opacity at one pixel.
fn paint_at(paint: Paint, pixel: Pixel) -> (Color, F64) {
  match paint {
    :flat(color) => (color, 1.0)
    :ball(highlight, radius, color) => {
      share = 2.0 * distance(highlight, pixel) / radius
      (
        color.mixed(white, 0.55).mixed(color, share).mixed(color.mixed(shade, 0.45), share - 1.0),
        1.0,
      )
    }
    :glow(middle, radius, color) => (color, 1.0 - distance(middle, pixel) / radius)
    :fade(solid_y, clear_y, color) => (color, (clear_y - pixel.y) / (clear_y - solid_y))
  }
}

fn painted_over(under: Color, shapes: [Shape], pixel: Pixel) -> Color {
  var color = under
  for drawn in shapes {
    if not outline.overlap(drawn.outline, [pixel]) { continue }
    (own, opacity) = paint_at(drawn.paint, pixel)
    color = color.mixed(own, opacity * drawn.opacity)
  }

  color
}

fn color_in(composed: Scene, pixel: Pixel) -> Color {
  is_shaded = composed.shadows.any(shadow => outline.overlap(shadow, [pixel]))
  ground =
    painted_over(white, composed.ground, pixel).mixed(shade, if is_shaded { 0.2 } else { 0.0 })
  painted_over(ground, composed.standing + composed.foremost, pixel)
}

// The browser smooths and strokes edges, and the model doesn't.
fn is_by_edge(corners: [Pixel], pixel: Pixel) -> Bool {
  for index, corner in corners {
    (edge, offset) = (corners[(index + 1) % corners.size] - corner, pixel - corner)
    share = (offset.x * edge.x + offset.y * edge.y) / max(edge.x * edge.x + edge.y * edge.y, 1e-9)
    if distance(corner + edge * share.clamp(0.0, 1.0), pixel) < 1.5 { return true }
  }

  false
}

fn agrees_at(tab: BrowserTab, composed: Scene, pixel: Pixel) -> Bool {
  shown = tab.color_at(canvas(), pixel.x, pixel.y)
  error = color_in(composed, pixel)
    - Color { red: F64(shown.r), green: F64(shown.g), blue: F64(shown.b) }

  // The browser rounds to whole numbers after each layer.
  max(error.red.abs(), max(error.green.abs(), error.blue.abs())) <= 4.0
}

// Reads the middle of every shape, and a grid of other pixels.
fn expect_to_show(tab: BrowserTab, viewpoint: Viewpoint) {
  composed = scene.compose(viewpoint, park.verified.prizes.map(prize => prize.jewel), full_size)
  outlines = (composed.ground + composed.standing + composed.foremost).map(drawn => drawn.outline)
    + composed.shadows
  grid =
    List.filled_by(640, cell => Pixel { x: F64(cell % 32 * 40 + 20), y: F64(cell / 32 * 40 + 20) })
  var count = 0
  for place in grid + outlines.filter_map(corners => outline.middle_of(corners)) {
    if not (0.0 <= place.x < full_size.width and 0.0 <= place.y < full_size.height) { continue }
    pixel = Pixel { x: place.x.floor() + 0.5, y: place.y.floor() + 0.5 }
    if outlines.any(corners => is_by_edge(corners, pixel)) { continue }
    expect agrees_at(tab, composed, pixel)
    count += 1
  }

  expect count > 400
}

test "the canvas has the colors of the scene, at home and turned, in both views" {
  set_time_limit(180s)
  tab = enter_park()
  is_through_eyes = each(false, true)
  if is_through_eyes { tab.press("v") }
  for court in courts.all {
    tab.click("Go to {court.exhibit.name}")
    for degrees in [0, 57] {
      tab.type("Angle of the slice", "{degrees}")
      wait(2s)
      visitor = court.exhibit.plot.doorstep().turned(degrees * 10)
      expect_to_show(tab, Viewpoint { visitor, is_through_eyes })
    }
  }
}

fn every_pixel(tab: BrowserTab) -> List<TestColor> {
  box = tab.bounding_box(canvas())
  (width, height) = (box.width.to_int_clamped(), box.height.to_int_clamped())

  // `color_at` refuses (0.5, 0.5), so the first pixel is read at its corner and not its middle.
  var colors: List<TestColor> = [tab.color_at(canvas(), 0.0, 0.0)]
  for cell in 1..width * height {
    colors.push(tab.color_at(canvas(), F64(cell % width) + 0.5, F64(cell / width) + 0.5))
  }

  colors
}

// Pixels can only be read one at a time, so the window is made small.
test "four quarter turns restore every pixel, in both views" {
  set_time_limit(480s)
  (is_through_eyes, turn_key) = each((false, "shift+t"), (true, "t"))
  tab = enter_park()
  tab.resize(432, 200)
  if is_through_eyes { tab.press("v") }
  for key in ["e", "d", "j"] { hold(tab, key, 300ms) }
  before = every_pixel(tab)
  expect before.size == 64 * 200 and Set.of(before).size > 100

  for quarter in 1..=4 {
    tab.press(turn_key)
    wait(1500ms)
    expect (angle(tab) == "12°") == (quarter == 4)
  }

  expect every_pixel(tab) == before
}

// This slice meets a bush in a single point, 8.29 meters toward ana and 4.61 north.
test "a bush that her slice only grazes shows on the lawn, since it stops her" {
  tab = enter_park()
  hold(tab, "left", 100ms)
  quarter_turn(tab)
  hold(tab, "right", 2100ms)
  bush = Viewpoint {}.camera(full_size).project(Vector(-11, 461, 0)) else panic("it's ahead")
  (on_it, beside_it) =
    (tab.color_at(canvas(), bush.x, bush.y), tab.color_at(canvas(), bush.x - 8.0, bush.y))
  expect beside_it.r - on_it.r > 50

  hold(tab, "up", 2s)
  expect position(tab) == "0.4 m west, 4.4 m north, 8.4 m ana"
}

// The pixels of the canvas that show what's in her way to the north, and are under no panel.
fn obstacle_on_canvas(tab: BrowserTab, viewpoint: Viewpoint) -> List<Pixel> {
  ahead = Visitor { ..viewpoint.visitor, north: viewpoint.visitor.north + 1 }
  obstacle = park.parts.find_where(part => ahead.touches(part.solid)) else panic("she's stopped")
  (box, panels) = (tab.bounding_box(canvas()), tab.bounding_boxes(css(".panel, .hints")))
  size = Screen { width: box.width.round(), height: box.height.round() }
  composed = scene.compose(viewpoint, park.verified.prizes.map(prize => prize.jewel), size)
  spotting.pixels_of([obstacle], viewpoint, size, viewpoint.camera(size).frame())
    .map(place => Pixel { x: place.x.floor() + 0.5, y: place.y.floor() + 0.5 })
    .filter(pixel => {
      spot = BoundingBox { x: box.x + pixel.x, y: box.y + pixel.y, width: 1.0, height: 1.0 }
      not panels.any(panel => panel.overlaps(spot)) and agrees_at(tab, composed, pixel)
    })
}

// The first bush is 55 cm high, and the second is cut in a single point on the ground.
test "through her eyes, a low bush that stops her is drawn, and four quarter turns keep it there" {
  set_time_limit(180s)
  (width, height) = each((1280, 800), (390, 800))
  (west, ana, north, words) = each(
    (0, 1160, 1327, "0.0 m east, 13.3 m north, 11.6 m ana"),
    (40, 840, 435, "0.4 m west, 4.4 m north, 8.4 m ana"),
  )
  tab = enter_park()
  tab.resize(width, height)
  if west > 0 { hold(tab, "left", 100ms) }
  quarter_turn(tab)
  hold(tab, "right", 100ms * (ana / 40))
  tab.press("v")
  hold(tab, "up", 4s)
  visitor = at_gate.walked([], -west, 0)
    .turned(900)
    .walked([], ana, 0)
    .walked(park.verified.solids, 0, 1600)
  expect visitor.north == north and position(tab) == words

  pixels = obstacle_on_canvas(tab, Viewpoint { visitor, is_through_eyes: true })
  expect not pixels.is_empty()
  for _ in 0..4 { quarter_turn(tab) }
  expect obstacle_on_canvas(tab, Viewpoint { visitor, is_through_eyes: true }) == pixels
}

test "from above, a bush that stops her is drawn even though her legs are in front of it" {
  set_time_limit(120s)
  tab = enter_park()
  hold(tab, "left", 100ms)
  quarter_turn(tab)
  hold(tab, "right", 2100ms)
  hold(tab, "up", 2s)
  visitor = at_gate.walked([], -40, 0).turned(900).walked([], 840, 435)
  expect not obstacle_on_canvas(tab, Viewpoint { visitor }).is_empty()
}

// The Thin Court's walls reach exactly 130 cm toward ana.
test "in the very face of a courtyard its walls show and stop her, and 1 cm past it they do neither" {
  set_time_limit(180s)
  (ana, north, words) = each((130, 224, "2.2 m north"), (131, 600, "6.0 m north"))
  tab = enter_park()
  quarter_turn(tab)
  hold(tab, "right", 300ms)

  // At this rate, she goes a centimeter in each frame.
  tab.set_frame_rate(400)
  hold(tab, "right", Duration.from_ms((ana - 120) * 5 / 2 + 1))
  tab.set_frame_rate(10)
  tab.press("r")
  wait(2s)
  hold(tab, "up", 1500ms)
  visitor = at_gate.turned(900).walked([], ana, 0).turned(-900).walked(park.verified.solids, 0, 600)
  expect visitor.north == north and position(tab) == "0.0 m east, {words}, 1.3 m ana"

  viewpoint = Viewpoint { visitor }
  for wall in 0..4 {
    pixels = spotting.pixels_of([wall], viewpoint, full_size, viewpoint.camera(full_size).frame())
    expect pixels.is_empty() == (ana > 130)
  }

  expect_to_show(tab, viewpoint)
}
