import math { tau }
import random
import ../park/park
import ./outline { Pixel }
import ./scene { Viewpoint }
import ./stopping { bump_into }

const screen = Screen { width: 1280.0, height: 800.0 }

fn plan_for(visitor: Visitor, bearing: F64 = 0.0) -> List<Shape> {
  scene.compose(Viewpoint { visitor, bearing, is_through_eyes: true }, [], screen).foremost
}

// The Thin Court's front wall is 250 cm north.
test "the plan opens 40 cm from a wall, and not before" {
  expect plan_for(Visitor { north: 209 }).is_empty()
  expect not plan_for(Visitor { north: 210 }).is_empty()
}

// On this screen she's at (640, 126), and 220 pixels make 180 cm.
test "the plan has a section just where there's no standing, with forward at the top" {
  set_time_limit(120s)
  var dice = random.new(3), solid_places = 0
  for _ in 0..200 {
    (solids, bearing) = (park.verified.solids, dice.float() * tau)
    solid = if dice.below(2) == 0 {
      solids[dice.below(solids.size)]
    } else {
      shown = park.exhibits[dice.below(park.exhibits.size)]
      shown.parts[dice.below(shown.parts.size)].solid
    }

    visitor = bump_into(solid, bearing, edit dice) else continue
    if not visitor.touches(solid, reach: 40) { continue }
    sections = plan_for(visitor, bearing: bearing)
      .filter(drawn => drawn.edge == shade and drawn.paint != :flat(white))
    near = solids.filter(other => visitor.touches(other, reach: 200))
    for cell in 0..81 {
      (right, forward) = (F64(cell % 9 - 4) * 20.0, F64(cell / 9 - 4) * 20.0)
      offset = Vector.toward(bearing) * forward + Vector.toward(bearing + tau / 4.0) * right
      there = visitor.walked(
        [],
        offset.across.round().to_int_clamped(),
        offset.north.round().to_int_clamped(),
      )
      pixel = Pixel { x: 640.0, y: 126.0 } + Pixel { x: right, y: -forward } * (220.0 / 180.0)
      if not there.can_stand_among(near) {
        expect sections.any(drawn => outline.overlap(drawn.outline, around(pixel)))
        solid_places += 1
      } else if sections.any(drawn => outline.overlap(drawn.outline, [pixel])) {
        expect near.any(other => there.touches(other, reach: 3))
      }
    }
  }

  expect solid_places > 500
}

// Places are rounded to the centimeter.
fn around(pixel: Pixel) -> List<Pixel> { Frame.around([pixel]).widened(1.5).corners() }
