import ../park/park
import ../rules/route
import ../rules/visitor { at_gate }

test "every tour ends just where its verified route does, at any frame rate" {
  (index, seconds) = (each(0..5), 1.0 / each(10.0, 60.0, 144.0))
  court = courts.all[index]
  var strolling = Stroll()
  strolling.go_to(court.exhibit.plot.doorstep(), park.verified.prizes)
  var guided = start(court, edit strolling)
  while guided.advance(edit strolling, seconds) {}

  moves = park.verified.prizes[index].route
  expect strolling.viewpoint.visitor == route.follow(at_gate, park.verified.solids, moves)
}
