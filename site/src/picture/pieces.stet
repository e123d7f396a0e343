// Built walls may cross, and then neither is in front of the other. So their sections are cut into
// pieces that only touch, which can be painted from far to near.
import ../park/exhibit { Part }
import ../rules/section { Block, Section }
import ../rules/slice { Slice }
import ../rules/space { Span }

// The walls have to be equally tall.
pub fn of(walls: [Part], cutting: Slice) -> List<(Part, Section)> {
  var earlier = List<Block>(), found = List<(Part, Section)>()
  for wall in walls {
    some(:block(whole)) = cutting.cut(wall.solid) else continue
    var left: List<Block> = [whole]
    for other in earlier { left = left.flat_map(piece => outside(piece, other)) }
    for piece in left { found.push((wall, :block(piece))) }
    earlier.push(whole)
  }

  found
}

// What's left of a block to the south and north of another, and then to each side of it.
fn outside(block: Block, other: Block) -> List<Block> {
  if not crosses(block.across, other.across) or not crosses(block.north, other.north) {
    return [block]
  }

  beside = block.north.shared_with(other.north)
  ends_past(block.north, other.north).map(north => Block { ..block, north })
    + ends_past(block.across, other.across).map(across => Block { ..block, across, north: beside })
}

fn crosses(a: Span, b: Span) -> Bool { a.low < b.high and b.low < a.high }

fn ends_past(span: Span, other: Span) -> List<Span> {
  [Span(span.low, other.low), Span(other.high, span.high)].filter(end => end.length() > 0)
}
