// Whatever leads her when she isn't moving by herself: "Show me the way" at one of the five or at a
// built courtyard, or "Back to 0 ana".
import ../rules/world { Prize }
import ./retrace { Retrace }
import ./stroll { Controls, Stroll }
import ./tour { Tour }
import ./way_back { Progress }

pub type Guide = tour(Tour) | retrace(Retrace) | way_back

// Leads her for one frame, in which her keys only look around. It's over once this returns anything
// but `:under_way`.
pub fn Guide.advance(
  edit self,
  edit strolling: Stroll,
  seconds: F64,
  controls: Controls,
  prizes_left: [Prize],
) -> Progress {
  strolling.keep_looking(seconds, controls)
  match edit self {
    :tour(leading) => progress_of(leading.advance(edit strolling, seconds))
    :retrace(leading) => progress_of(leading.advance(edit strolling, seconds))
    :way_back => way_back.advance(edit strolling, seconds, prizes_left)
  }
}

// A verified route is never blocked.
fn progress_of(goes_on: Bool) -> Progress {
  if goes_on { :under_way } else { :arrived }
}
