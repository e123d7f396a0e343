import math { tau }
import random
import ../park/color { Color }
import ../park/courtyard { jewel, jumble, thin_court }
import ../rules/angle { fine }
import ../rules/section { Spot }
import ../rules/space { Hyperbox, Solid }
import ../rules/visitor { Visitor }
import ./camera { Camera, Screen }
import ./outline { Pixel }
import ./rays { first_hit }
import ./scene { Viewpoint }
import ./shape { Paint, Shape }
import ./figure
import ./vector

const gray = Color(0x808080)
const screen = Screen { width: 1280.0, height: 800.0 }

// Half of these lie exactly in the faces of walls.
fn on_plot(edit dice: random.Rng) -> Visitor {
  (east, ana) = (dice.below(21) * 50 - 500, dice.below(21) * 50 - 500)
  turn = if dice.below(2) == 0 { dice.below(4) * 900 } else { dice.below(3600) }
  slice = Slice { fine_east: east * fine, fine_ana: ana * fine }.turned(turn)
  Visitor { slice, north: 4450 + dice.below(1000) }
}

test "the pieces fill just what the walls' sections do, and no two cross" (seed: u32) {
  var dice = random.new(seed)
  (walls, cutting) = (jumble(edit dice).parts(), on_plot(edit dice).slice)
  whole = cutting.sections(walls.map(wall => wall.solid))
  blocks = of(walls, cutting).map(((_, piece)) => piece.bounds())
  for index, block in blocks {
    expect whole.any(
      found => found.bounds().across.covers(block.across)
        and found.bounds().north.covers(block.north)
    )
    expect not blocks[..index].any(
      other => crosses(block.across, other.across) and crosses(block.north, other.north)
    )
  }

  for found in whole {
    (across, north) = (found.bounds().across, found.bounds().north)
    for _ in 0..50 {
      spot = Spot {
        across: across.nearest(across.low - 5 + dice.below(across.length() + 10)),
        north: north.nearest(north.low - 5 + dice.below(north.length() + 10)),
        up: 150,
      }

      expect blocks.any(block => block.has(spot))
    }
  }
}

fn paint_at(pixel: Pixel, shapes: [Shape]) -> Paint? {
  shapes.last_where(drawn => outline.overlap(drawn.outline, [pixel]))?.paint
}

// The walls are given one color, so that a paint tells which way its face looks.
test "where walls cross, each pixel shows the face that a ray through it meets first" {
  set_time_limit(180s)
  var dice = random.new(1), wall_pixels = 0
  for number in 0..150 {
    (built, visitor) = (jumble(edit dice), on_plot(edit dice))
    walls = built.parts().map(wall => Part { ..wall, color: gray })
    solids = walls.map(wall => wall.solid)
    if not visitor.can_stand_among(solids) or not is_clear_of_haze(walls, visitor) { continue }
    viewpoint = Viewpoint { visitor, bearing: dice.float() * tau, is_through_eyes: number % 2 == 0 }
    (lens, sections) = (viewpoint.camera(screen), visitor.slice.sections(solids))
    her = figure.shapes(vector.Vector(0, visitor.north, 0), viewpoint.pose, lens)
    shapes = scene.compose(viewpoint, [], screen, parts: [], built: walls).standing
      .filter(drawn => drawn.opacity == 1.0 and drawn.paint is :flat(_) and not her.has(drawn))
    for cell in 0..640 {
      pixel = Pixel { x: F64(cell % 32) * 40.0 + 19.3, y: F64(cell / 32) * 40.0 + 19.3 }
      painted = paint_at(pixel, shapes)
      if painted is not none { wall_pixels += 1 }
      expect rays.near(pixel).any(nearby => face_met(nearby, sections, lens) == painted)
    }
  }

  expect wall_pixels > 10_000
}

fn is_clear_of_haze(walls: [Part], visitor: Visitor) -> Bool {
  of(walls, visitor.slice).all(((_, piece)) => scene.distance_to(piece, visitor) <= 1200.0)
}

// The ray is cast at the walls' whole sections, since a centimeter's rounding is many pixels wide
// when it's at her elbow.
fn face_met(pixel: Pixel, sections: [Section], lens: Camera) -> Paint? {
  solids = sections.map(found => {
    block = found.bounds()
    Solid.box(Hyperbox { east: block.across, north: block.north, up: block.up, ana: Span(-1, 1) })
  })

  paint_at(
    pixel,
    shape.of_section(sections[try first_hit(Slice {}, lens, pixel, solids: solids)], gray, lens),
  )
}

test "the stand-in is drawn where the prize would be, paler and with no glow" {
  (viewpoint, built) = (Viewpoint { visitor: courtyard.doorstep }, thin_court().parts())
  pixel = viewpoint.camera(screen).project(vector.Vector(0, 4950, 95)) else panic("it's ahead")
  some(:ball(_, _, gold)) = paint_at(
    pixel,
    scene.compose(viewpoint, [jewel], screen, built: built).standing,
  ) else panic("a prize")
  trying = scene.compose(viewpoint, [], screen, built: built, stand_in: jewel)
  some(:ball(_, _, pale)) = paint_at(pixel, trying.standing) else panic("a stand-in")
  expect pale.blue > gold.blue + 150.0
  expect not trying.standing.any(drawn => drawn.paint is :glow(_, _, _))
}
