// The whole park. It's worked out when the page is built, so a prize that can't be sealed stops
// the build.
import ../rules/route
import ../rules/visitor { Visitor, at_gate }
import ../rules/world { World }
import ./courts
import ./exhibit { Exhibit, Part }
import ./grounds
import ./sculptures

pub const exhibits: List<Exhibit> = courts.all.map(court => court.exhibit) + sculptures.all

// The picture is drawn from this list, and she's stopped by the solids of this same list.
pub const parts: List<Part> =
  exhibits.flat_map(shown => shown.parts) + grounds.hedge() + grounds.plants(exhibits)

// Its prizes are in the order of `courts.all`.
pub const verified = sealed_world()

fn sealed_world() -> World {
  var sealed = World(parts.map(part => part.solid))
  for court in courts.all {
    sealed.seal(court.prize()) catch reason { panic("{court.exhibit.name} is {reason.name}") }
  }

  sealed
}
