import ../park/park
import ../places { grazing }
import ../rules/visitor { Visitor }
import ./camera { Screen }
import ./scene { Viewpoint }
import ./spotting { can_be_seen }

test "every solid can be seen, however little of it is in her slice" {
  depth = each(0, 1, 30, 1000)
  screen = each(Screen { width: 1280.0, height: 800.0 }, Screen { width: 360.0, height: 420.0 })
  for solid in park.verified.solids {
    visitor = Visitor { slice: grazing(solid, depth), north: solid.bounds().north.low - 300 }
    found = visitor.slice.cut(solid) else panic("the slice touches it")
    for is_through_eyes in [false, true] {
      lens = Viewpoint { visitor, is_through_eyes }.camera(screen)
      expect of_section(found, white, lens).any(can_be_seen)
    }
  }
}
