// The whole park. It's worked out when the page is built, so a prize that can't be sealed stops
// the build.
import ../rules/angle { fine }
import ../rules/visitor { Visitor }
import ../rules/world { Prize, World }
import ./courts { Court }
import ./exhibit { Exhibit, Part }
import ./grounds
import ./sculptures

pub const exhibits: List<Exhibit> = courts.all.map(court => court.exhibit) + sculptures.all

// The picture is drawn from this list, and she's stopped by the solids of this same list.
pub const parts: List<Part> = exhibits.flat_map(shown => shown.parts.map(part => Part {
  ..part,
  exhibit: shown.name,
}))
  + grounds.hedge()
  + grounds.plants(exhibits)

// Its prizes are in the order of `courts.all`.
pub const verified = sealed_world()

fn sealed_world() -> World {
  var sealed = World(parts.map(part => part.solid))
  for court in courts.all {
    sealed.seal(court.prize()) catch reason { panic("{court.exhibit.name} is {reason.name}") }
  }

  sealed
}

pub fn prize_of(court: Court) -> Prize {
  index = courts.all.find_where(other => other.exhibit.name == court.exhibit.name)
  verified.prizes[index else panic("every court is listed")]
}

// Its position in `exhibits`. A doorstep is midway between two plots, so this leans north.
pub fn nearest_exhibit(walker: Visitor) -> Int {
  (east, north) = (walker.slice.fine_east / fine, walker.north + 100)
  distances =
    exhibits.map(shown => (shown.plot.east - east).abs() + (shown.plot.north - north).abs())
  distances.find_where(distance => distances.min() == distance) else panic("there are exhibits")
}
