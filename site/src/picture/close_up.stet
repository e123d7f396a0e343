// Through her eyes, what stops her can be below the screen or off to one side. So while anything is
// at hand, a small square shows a plan of the ground around her, with all that she could walk into.
import math { pi }
import ../park/color { white }
import ../rules/angle { fine }
import ../rules/section { Orb, Section }
import ../rules/space { Span }
import ../rules/visitor { Visitor }
import ../rules/walking { body_height, elbow_room }
import ./backdrop
import ./camera { Camera, Screen }
import ./figure { Pose }
import ./obstacle { Obstacle }
import ./outline { Frame }
import ./shape { Shape, shade }
import ./vector { Vector }

// It opens before she's stopped, so that it doesn't flicker as she slides around a ball.
const opening_reach = elbow_room + 15

// From her spine to each side of the square.
const shown_reach = 90

// From this far there's no perspective, so nothing leans over its neighbor.
const viewing_distance = 1_000_000.0

pub fn shapes(
  obstacles: [Obstacle],
  visitor: Visitor,
  bearing: F64,
  screen: Screen,
) -> List<Shape> {
  footing = visitor.footing()
  if obstacle.within(opening_reach, obstacles, footing).is_empty() { return [] }

  (square, feet) = (square_on(screen), Vector(0, visitor.north, 0))
  overhead = camera_on(feet, bearing, pi / 2.0, shown_reach, screen)
  behind = camera_on(feet + Vector(0, 0, body_height / 2), bearing, 0.4, 3 * shown_reach, screen)
  room = Section.block(footing.column(elbow_room))

  // The ground is paled, since a bush can be the color of its lawn. She's drawn small and upright,
  // as on a map, in the room that she takes up.
  var inside = backdrop.ground(visitor.slice, overhead)
    + [Shape { outline: square.corners(), paint: :flat(white), opacity: 0.5 }]
    + shape.of_section(room, white, overhead).map(drawn => Shape { ..drawn, opacity: 0.4 })
    + figure.shapes(feet, Pose { facing: bearing }, behind)

  for near in obstacle.within(2 * shown_reach, obstacles, footing) {
    inside.append(Obstacle { ..near, section: widest_at_her_height(near.section) }.shapes(overhead))
  }

  [Shape { outline: square.widened(4.0).corners(), paint: :flat(white), edge: shade }]
    + inside.map(drawn => Shape { ..drawn, outline: square.clip(drawn.outline) })
}

// No layout has a panel over the middle 280 pixels at the top of the canvas.
fn square_on(screen: Screen) -> Frame {
  side = min(0.38 * min(screen.width, screen.height), 220.0)
  left = (screen.width - side) / 2.0
  Frame { left, top: 16.0, right: left + side, bottom: 16.0 + side }
}

// Draws `target` in the middle of the square, and `reach` from there to each side.
fn camera_on(target: Vector, bearing: F64, dip: F64, reach: Int, screen: Screen) -> Camera {
  square = square_on(screen)
  scale = (square.bottom - square.top) / F64(2 * reach)

  // A camera aims at the middle of its screen, so this one's is just high enough for the square.
  strip = Screen { ..screen, height: square.top + square.bottom }
  Camera(target, bearing, dip, strip, scale * viewing_distance).backed_off(viewing_distance)
}

// What bulges out above her head can't stop her, and would cover what does.
fn widest_at_her_height(found: Section) -> Section {
  :orb(orb) = found else return found
  fine_rise = (orb.middle.up - Span(0, body_height).nearest(orb.middle.up)) * fine
  :orb(Orb { ..orb, fine_radius_squared: orb.fine_radius_squared - fine_rise * fine_rise })
}
