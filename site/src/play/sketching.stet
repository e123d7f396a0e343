// Which of the things in sight she sketches.
import ../park/park
import ../picture/scene
import ../rules/form
import ../rules/sketchbook { Sketch }
import ../rules/visitor { Visitor }

// Anything farther off is left for her to walk up to.
pub const range_meters = 8

pub fn of_all(names_in_sight: [Text], walker: Visitor) -> List<Sketch> {
  park.exhibits.filter_map(shown => {
    if not names_in_sight.has(shown.name) { return none }
    sections = walker.slice.sections(shown.solids())
    if not sections.any(found => scene.distance_to(found, walker) <= F64(range_meters * 100)) {
      return none
    }

    Sketch(shown.name, try form.of(shown.solids(), walker.slice), walker)
  })
}
