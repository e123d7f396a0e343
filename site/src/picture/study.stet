// Drawings of one exhibit by itself, for the sketchbook.
import ../park/exhibit { Exhibit }
import ../rules/form
import ../rules/section { Block }
import ../rules/sketchbook { Sketch, Sketchbook }
import ./camera { Camera, Screen }
import ./order { Body }
import ./shape { Shape }
import ./vector { Vector }

pub const paper = Screen { width: 150.0, height: 120.0 }

pub data Study { sketch: Sketch, bounds: Block, shapes: List<Shape> }

const viewing_distance = 5000.0

// A page's studies share one scale, so that a section can be seen to swell and shrink.
pub fn of_page(book: Sketchbook, shown: Exhibit) -> List<Study> {
  measured = book.page(shown.name).filter_map(sketch => {
    (sketch, try form.bounds_of(sketch.place().slice.sections(shown.solids())))
  })

  largest = measured.map(((_, bounds)) => diagonal(bounds)).max() else return []
  scale = paper.height * 1.05 / F64(max(largest, 300))
  measured.map(((sketch, bounds)) => Study {
    sketch,
    bounds,
    shapes: draw(sketch, shown, bounds, scale),
  })
}

fn diagonal(block: Block) -> Int {
  Vector(block.across.length(), block.north.length(), block.up.length()).length().to_int_clamped()
}

fn draw(sketch: Sketch, shown: Exhibit, bounds: Block, scale: F64) -> List<Shape> {
  middle = Vector(bounds.across.middle(), bounds.north.middle(), bounds.up.middle())
  lens = Camera(middle, -0.42, 0.55, paper, scale * viewing_distance).backed_off(viewing_distance)
  bodies = shown.parts.filter_map(part => {
    found = try sketch.place().slice.cut(part.solid)
    Body(found, shape.of_section(found, part.color, lens))
  })

  order.far_to_near(bodies, lens.eye).flat_map(body => body.shapes)
}
