// Picks out the sections that are around her, and draws them to be noticed.
import ../park/color { Color, white }
import ../rules/section { Section }
import ../rules/walking { Footing, elbow_room }
import ./camera { Camera }
import ./shape { Shape, shade }
import ./vector { Vector }

pub data Obstacle { section: Section, color: Color }

// Nothing farther from her spine can refuse her next step.
pub const stopping_reach = elbow_room + 1

const dot_radius_pixels = 6.0

// The narrowest comes last, so that a sliver is painted over its neighbors.
pub fn within(reach: Int, all: [Obstacle], footing: Footing) -> List<Obstacle> {
  all
    .filter(other => footing.touches(other.section, reach: reach))
    .sorted_by(other => -other.section.bounds().across.length())
}

// It's outlined, and backed by a white dot in case it's tiny.
pub fn Obstacle.shapes(self, camera: Camera) -> List<Shape> {
  bounds = @section.bounds()
  center = Vector(bounds.across.middle(), bounds.north.middle(), bounds.up.middle())
  radius = dot_radius_pixels / camera.scale_at(center)
  rim = shape.circle(center, radius, (camera.eye - center).unit())
  layers: List<Shape> = [Shape { outline: camera.outline_of(rim), paint: :flat(white) }]
    + shape.of_section(@section, @color, camera)
  layers.map(drawn => Shape { ..drawn, edge: shade })
}
