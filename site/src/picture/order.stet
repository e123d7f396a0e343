// Which section to paint first. Sorting by distance goes wrong for long walls, so each pair is
// compared by a plane that lies between them.
import ../rules/section { Block, Orb, Section }
import ../rules/space { Span }
import ./outline { Frame, Pixel, hull }
import ./shape { Shape }
import ./vector { Vector }

pub type Body {
  section: Section,
  pub readonly shapes: List<Shape>,
  exhibit: Text?,
  silhouette: List<Pixel>,
  pub readonly frame: Frame,
}

pub fn Body.new(section: Section, take shapes: List<Shape>, take exhibit: Text? = none) -> Body {
  silhouette = if shapes is [only] {
    only.outline
  } else {
    hull(shapes.flat_map(drawn => drawn.outline))
  }

  Body { section, shapes, exhibit, frame: Frame.around(silhouette), silhouette }
}

// Only bodies that really overlap on the screen are compared, since the order of any others is
// arbitrary, and could close a loop.
fn Body.overlaps(self, other: Body) -> Bool {
  @frame.overlaps(other.frame) and outline.overlap(@silhouette, other.silhouette)
}

pub fn far_to_near(bodies: [Body], eye: Vector) -> List<Body> {
  var is_taken = List.filled(bodies.size, false), ordered = List<Body>()
  for index in 0..bodies.size { add_body(index, bodies, eye, edit is_taken, edit ordered) }
  ordered
}

// Adds a body, after all that it hides.
fn add_body(
  index: Int,
  bodies: [Body],
  eye: Vector,
  edit is_taken: List<Bool>,
  edit ordered: List<Body>,
) {
  if is_taken[index] { return }
  is_taken[index] = true
  body = bodies[index]
  for behind, other in bodies {
    if not is_taken[behind]
        and body.overlaps(other)
        and may_hide(body.section, other.section, eye) {
      add_body(behind, bodies, eye, edit is_taken, edit ordered)
    }
  }

  ordered.push(body)
}

// The names of the exhibits that show somewhere on the screen, given bodies from far to near.
pub fn exhibits_in_sight(ordered: [Body], screen: Frame) -> List<Text> {
  var names = List<Text>()
  for index, body in ordered {
    name = body.exhibit else continue
    if not names.has(name) and body.shows_past(ordered[index + 1..], screen) { names.push(name) }
  }

  names
}

// This tries points between the middle and each corner of the part that's on the screen.
fn Body.shows_past(self, nearer: [Body], screen: Frame) -> Bool {
  on_screen = screen.clip(@silhouette)
  middle = outline.middle_of(on_screen) else return false
  on_screen.any(corner => [0.98, 0.5].any(share => {
    pixel = middle + (corner - middle) * share
    @covers([pixel]) and not nearer.any(other => other.hides([pixel]))
  }))
}

// This is stricter, and asks for a patch that's well inside the section's outline.
pub fn is_plain_to_see(section: Section, ordered: [Body], screen: Frame) -> Bool {
  index = ordered.find_where(body => body.section == section) else return false
  on_screen = screen.clip(ordered[index].silhouette)
  middle = outline.middle_of(on_screen) else return false
  on_screen.any(corner => [0.8, 0.4].any(share => {
    patch = Frame.around([middle + (corner - middle) * share]).widened(2.0).corners()
    not ordered[index + 1..].any(other => other.hides(patch))
  }))
}

fn Body.covers(self, patch: [Pixel]) -> Bool { outline.overlap(@silhouette, patch) }

// What's behind a prize's glow still shows.
fn Body.hides(self, patch: [Pixel]) -> Bool {
  @covers(patch)
    and @shapes.any(
      drawn => drawn.paint is not :glow(_, _, _) and outline.overlap(drawn.outline, patch)
    )
}

fn may_hide(near: Section, far: Section, eye: Vector) -> Bool {
  match (near, far) {
    (:block(a), :block(b)) => is_on_eye_side(a, b, eye) and not is_on_eye_side(b, a, eye)
    (:orb(orb), :block(block)) => is_before_block(orb, block, eye)
    (:block(block), :orb(orb)) => not is_before_block(orb, block, eye)
    (:orb(a), :orb(b)) => tangent_squared(a, eye) < tangent_squared(b, eye)
  }
}

// Some plane has the eye and `near` on one side of it, and `far` on the other.
fn is_on_eye_side(near: Block, far: Block, eye: Vector) -> Bool {
  is_split(near.across, far.across, eye.across)
    or is_split(near.north, far.north, eye.north)
    or is_split(near.up, far.up, eye.up)
}

fn is_split(near: Span, far: Span, eye: F64) -> Bool {
  (near.high <= far.low and eye < F64(far.low)) or (far.high <= near.low and F64(far.high) < eye)
}

fn is_before_block(orb: Orb, block: Block, eye: Vector) -> Bool {
  contact = Vector.at(block.nearest(orb.middle))
  (Vector.at(orb.middle) - contact).dot(eye - contact) > 0.0
}

fn tangent_squared(orb: Orb, eye: Vector) -> F64 {
  offset = Vector.at(orb.middle) - eye
  offset.dot(offset) - orb.radius() * orb.radius()
}
