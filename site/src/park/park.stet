// The whole park. It's worked out when the page is built, so a prize that can't be sealed stops
// the build.
import ../rules/angle { fine }
import ../rules/visitor { Visitor }
import ../rules/world { Prize, World }
import ./courts { Court }
import ./exhibit { Exhibit, Part, Plot }
import ./grounds
import ./sculptures

pub const exhibits: List<Exhibit> = courts.all.map(court => court.exhibit) + sculptures.all

// The picture is drawn from this list, and she's stopped by the solids of this same list.
pub const parts: List<Part> = exhibits.flat_map(shown => shown.parts.map(part => Part {
  ..part,
  exhibit: shown.name,
}))
  + grounds.hedge()
  + grounds.plants(exhibits)

// Its prizes are in the order of `courts.all`.
pub const verified = sealed_world()

fn sealed_world() -> World {
  var sealed = World(parts.map(part => part.solid))
  for court in courts.all {
    sealed.seal(court.prize()) catch reason { panic("{court.exhibit.name} is {reason.name}") }
  }

  sealed
}

pub fn prize_of(court: Court) -> Prize {
  index = courts.all.find_where(other => other.exhibit.name == court.exhibit.name)
  verified.prizes[index else panic("every court is listed")]
}

// Its position in `exhibits`.
pub fn nearest_exhibit(walker: Visitor) -> Int {
  distances = exhibits.map(shown => distance_to(shown.plot, walker))
  distances.find_where(distance => distances.min() == distance) else panic("there are exhibits")
}

pub fn is_building_plot_nearest(walker: Visitor) -> Bool {
  distance = distance_to(grounds.building_plot, walker)
  exhibits.all(shown => distance < distance_to(shown.plot, walker))
}

// A doorstep is midway between two plots, so this leans north.
fn distance_to(plot: Plot, walker: Visitor) -> Int {
  (plot.east - walker.slice.fine_east / fine).abs() + (plot.north - walker.north - 100).abs()
}
