// What makes one cross section of an exhibit different from another.
import json { Json }
import ./section { Block, Section }
import ./slice { Slice }
import ./space { Solid, Span }

// `parts` has the positions of the solids that the slice cuts, and a piece is a group of them that
// touch. Sizes are rounded to whole meters, so that a smooth turn gives a handful of forms and not
// one for each frame.
pub data Form { parts: List<Int>, pieces: Int, width: Int, height: Int }
pub Form is Json

// It's none if the slice misses all the solids.
pub fn of(solids: [Solid], cutting: Slice) -> Form? {
  var parts = List<Int>(), sections = List<Section>()
  for index, solid in solids {
    sections.push(cutting.cut(solid) else continue)
    parts.push(index)
  }

  whole = try bounds_of(sections)
  Form {
    parts,
    pieces: count_pieces(sections),
    width: (whole.across.length() + 50) / 100,
    height: (whole.up.length() + 50) / 100,
  }
}

pub fn bounds_of(sections: [Section]) -> Block? {
  var whole = (try sections.first()).bounds()
  for found in sections {
    part = found.bounds()
    whole = Block {
      across: joined(whole.across, part.across),
      north: joined(whole.north, part.north),
      up: joined(whole.up, part.up),
    }
  }

  whole
}

fn joined(a: Span, b: Span) -> Span { Span(min(a.low, b.low), max(a.high, b.high)) }

fn count_pieces(sections: [Section]) -> Int {
  var loose = sections.list(), pieces = 0
  while loose.pop() is some(seed) {
    pieces += 1
    var frontier: List<Section> = [seed]
    while frontier.pop() is some(found) {
      frontier.append(loose.filter(other => are_joined(found, other)))
      loose.retain(other => not are_joined(found, other))
    }
  }

  pieces
}

// A slanted slice can leave a centimeter between two boxes that share a face.
fn are_joined(a: Section, b: Section) -> Bool {
  match (a, b) {
    (:block(block), other) | (other, :block(block)) =>
      other.touches(Block { ..block, across: block.across.widened(1) })
    (:orb(first), :orb(second)) => {
      (p, q) = (first.middle, second.middle)
      apart = F64(p.across - q.across).hypot(F64(p.north - q.north)).hypot(F64(p.up - q.up))
      apart <= first.radius() + second.radius()
    }
  }
}
