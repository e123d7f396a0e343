import ../park/park
import ../rules/angle { degree, fine }
import ../rules/slice { Slice }
import ../rules/space { Solid }
import ../rules/visitor { Visitor }
import ./camera { Screen }
import ./scene { Viewpoint }
import ./spotting { can_be_seen }

// A slice that goes this many fine units into the side of a ball, or the corner of a box.
fn grazing(solid: Solid, depth: Int) -> Slice {
  box = solid.bounds()
  fine_ana = box.ana.high * fine - depth
  match solid {
    :ball(ball) => Slice { fine_east: ball.east * fine, fine_ana }
    :box(_) => Slice { fine_east: box.east.low * fine, fine_ana, turn: 45 * degree }
  }
}

test "every solid can be seen, however little of it is in her slice" {
  depth = each(0, 1, 30, 1000)
  screen = each(Screen { width: 1280.0, height: 800.0 }, Screen { width: 360.0, height: 420.0 })
  for solid in park.verified.solids {
    visitor = Visitor { slice: grazing(solid, depth), north: solid.bounds().north.low - 300 }
    found = visitor.slice.cut(solid) else panic("the slice touches it")
    for is_through_eyes in [false, true] {
      lens = Viewpoint { visitor, is_through_eyes }.camera(screen)
      expect of_section(found, white, lens).any(can_be_seen)
    }
  }
}
