// The guide, who leads the visitor along a court's verified route, one leg at a time.
import ../park/courts { Court, Leg }
import ./stroll { Controls, Stroll }

// Each leg lasts long enough for its words to be read.
const least_seconds = 3.0

pub type Tour { pub readonly legs: List<Leg>, pub readonly current: Size = 0, seconds: F64 = 0.0 }

// She has to be standing on the court's doorstep.
pub fn start(court: Court, edit strolling: Stroll) -> Tour {
  begin(court.way_in[0], edit strolling)
  Tour { legs: court.way_in }
}

pub fn Tour.words(self) -> Str { @legs[@current].words }

// Leads her for one frame. Returns false once the tour is over.
pub fn Tour.advance(edit self, edit strolling: Stroll, seconds: F64) -> Bool {
  @seconds += seconds
  if not strolling.is_moving() and @seconds >= least_seconds {
    if @current + 1 == @legs.size { return false }
    @current += 1
    @seconds = 0.0
    begin(@legs[@current], edit strolling)
  }

  strolling.advance(seconds, Controls {})
  true
}

fn begin(leg: Leg, edit strolling: Stroll) {
  match leg.move {
    :turn(amount) => strolling.turn_by(amount)
    :across(distance) => strolling.walk_by(distance, 0)
    :north(distance) => strolling.walk_by(0, distance)
    :slant(across, north) => strolling.walk_by(across, north)
  }
}
