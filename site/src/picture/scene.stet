// The whole picture. It depends on nothing but a Viewpoint, and not on the time, so the same
// visitor always sees the same thing.
import ../park/color { Color }
import ../park/exhibit { Part }
import ../park/park
import ../rules/section { Section }
import ../rules/space { Hyperball }
import ../rules/visitor { Visitor }
import ./backdrop
import ./camera { Camera, Screen }
import ./close_up
import ./figure { Pose }
import ./obstacle { Obstacle }
import ./order { Body }
import ./outline { Pixel }
import ./pieces
import ./shape { Shape }
import ./vector { Vector }

// `bearing` is the way that the camera faces within the slice, in radians clockwise from north.
pub data Viewpoint {
  visitor: Visitor = Visitor {},
  pose: Pose = Pose {},
  bearing: F64 = 0.0,
  is_through_eyes: Bool = false,
}

// The shadows are kept apart so that they can be painted as one, and don't darken each other.
// `foremost` is painted last, to show what stops her where `standing` might not.
pub data Scene {
  ground: List<Shape>,
  shadows: List<List<Pixel>>,
  standing: List<Shape>,
  foremost: List<Shape>,
  exhibits_in_sight: List<Text>,
}

const gold = Color(0xffbf1f)
const pale_gold = Color(0xfff6dc)
const eye_height = 125

pub fn Viewpoint.camera(self, screen: Screen) -> Camera {
  focal_length = min(screen.height * 1.25, screen.width * 1.6)
  if @is_through_eyes {
    return Camera(Vector(0, @visitor.north, eye_height), @bearing, 0.0, screen, focal_length * 0.6)
  }

  ahead = Vector(0, @visitor.north, 0) + Vector.toward(@bearing) * 750.0
  Camera(ahead, @bearing, 0.48, screen, focal_length).backed_off(2400.0)
}

// `jewels` are the prizes that she hasn't taken yet, and `built` are the walls on the building
// plot.
pub fn compose(
  viewpoint: Viewpoint,
  jewels: [Hyperball],
  screen: Screen,
  parts: [Part] = park.parts,
  built: [Part] = [],
  stand_in: Hyperball? = none,
) -> Scene {
  (lens, slice) = (viewpoint.camera(screen), viewpoint.visitor.slice)
  var ground = backdrop.ground(slice, lens) + backdrop.hinge(lens)
  var shadows = List<List<Pixel>>(), bodies = List<Body>(), ghost = List<Shape>()
  var obstacles = List<Obstacle>()
  cut_parts = parts.filter_map(part => (part, try slice.cut(part.solid)))
  for (part, found) in cut_parts + pieces.of(built, slice) {
    obstacles.push(Obstacle { section: found, color: part.color })
    shadows.push(shape.shadow_of(found, lens))
    shapes = shape.of_section(found, in_haze(part.color, found, viewpoint.visitor), lens)
    bodies.push(Body(found, shapes, exhibit: part.exhibit))
  }

  for jewel in jewels {
    found = slice.cut(:ball(jewel)) else continue
    shadows.push(shape.shadow_of(found, lens))
    bodies.push(Body(found, shape.halo(found, gold, lens) + shape.of_section(found, gold, lens)))
  }

  if stand_in is some(ball) and slice.cut(:ball(ball)) is some(found) {
    shadows.push(shape.shadow_of(found, lens))
    bodies.push(Body(found, shape.of_section(found, pale_gold, lens)))
  }

  if not viewpoint.is_through_eyes {
    feet = Vector(0, viewpoint.visitor.north, 0)
    shapes = figure.shapes(feet, viewpoint.pose, lens)
    ground.push(figure.shadow(feet, lens))

    // Her coat shows faintly through whatever hides her.
    ghost = [Shape { ..figure.coat_shape(feet, lens), opacity: 0.3 }]
    bodies.push(Body(:block(viewpoint.visitor.footing().column(0)), shapes))
  }

  bodies.retain(body => body.frame.overlaps(lens.frame()))
  ordered = order.far_to_near(bodies, lens.eye)
  foremost = if viewpoint.is_through_eyes {
    close_up.shapes(obstacles, viewpoint.visitor, viewpoint.bearing, screen)
  } else {
    shown_through(obstacles, viewpoint.visitor, ordered, lens)
  }

  Scene {
    ground,
    shadows,
    standing: backdrop.sky(slice, lens) + ordered.flat_map(body => body.shapes) + ghost,
    foremost,
    exhibits_in_sight: order.exhibits_in_sight(ordered, lens.frame()),
  }
}

// From above, what she's up against shows through whatever hides it, which is most often herself.
fn shown_through(
  obstacles: [Obstacle],
  visitor: Visitor,
  ordered: [Body],
  lens: Camera,
) -> List<Shape> {
  against = obstacle.within(obstacle.stopping_reach, obstacles, visitor.footing())
  if against.all(near => order.is_plain_to_see(near.section, ordered, lens.frame())) { return [] }
  against.flat_map(near => near.shapes(lens)).map(drawn => Shape { ..drawn, opacity: 0.8 })
}

fn in_haze(color: Color, found: Section, visitor: Visitor) -> Color {
  color.mixed(backdrop.haze, min((distance_to(found, visitor) - 1200.0) / 4200.0, 0.8))
}

// From her feet to the block around a section.
pub fn distance_to(found: Section, visitor: Visitor) -> F64 {
  feet = section.Spot { across: 0, north: visitor.north, up: 0 }
  (Vector.at(found.bounds().nearest(feet)) - Vector.at(feet)).length()
}
