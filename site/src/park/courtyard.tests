import random
import ../rules/angle { fine, half_turn, quarter_turn }

pub const way_round: List<Move> = [:turn(quarter_turn), :across(240), :north(560), :across(-240)]
pub const lid = Extent { east: Span(-300, 300), north: Span(-300, 300), ana: Span(130, 160) }

pub const short_east_wall = Extent {
  east: Span(270, 300),
  north: Span(-270, 270),
  ana: Span(-40, 130),
}

// A copy of The Thin Court, with these edits.
pub fn thin_court(edits: [Edit] = []) -> Courtyard {
  var plans = design.blank.edited(copy_of(courts.all[0]))
  for chosen in edits { plans = plans.edited(chosen) }
  Courtyard(plans)
}

// It has 24 walls, each thin in one direction, which cross and share faces.
pub fn jumble(edit dice: random.Rng) -> Courtyard {
  var plans = design.blank
  while plans.walls.size < 24 {
    thin = dice.below(3)
    (east, north) = (any_span(thin == 0, edit dice), any_span(thin == 1, edit dice))
    extent = Extent { east, north, ana: any_span(thin == 2, edit dice) }
    plans = plans.edited(:add(extent)) catch _ { continue }
  }

  Courtyard(plans)
}

fn any_span(is_thin: Bool, edit dice: random.Rng) -> Span {
  low = dice.below(20) * 50 - 500
  Span(low, low + if is_thin { [10, 30, 50][dice.below(3)] } else { 200 + dice.below(16) * 50 })
}

fn refusal(draft: Courtyard, moves: [Move]) -> Refusal? {
  _ = draft.sealed_by(moves) catch reason { return reason }
  none
}

test "a copy of each of the five has its walls, and is sealed by its way in" {
  court = courts.all[each(0..5)]
  draft = Courtyard(design.blank.edited(copy_of(court)))
  (east, north) = (court.exhibit.plot.east, court.exhibit.plot.north - 4950)
  expect court.exhibit.solids() == draft.parts().map(part => {
    box = part.solid.bounds()
    Solid.box(Hyperbox { ..box, east: box.east.shifted(east), north: box.north.shifted(north) })
  })

  way_in = court.way_in.map(leg => leg.move)
  expect draft.prize() is none and draft.sealed_by(way_in).prize()?.jewel == jewel
}

test "the prize is like the others, in the middle of the plot" {
  expect jewel == Hyperball { east: 0, north: 4950, up: 95, ana: 0, radius: 50 }
}

test "a route is refused unless it reaches the prize, and is kept only that far" {
  expect thin_court().sealed_by(way_round + [:across(200)]).seal?.route == way_round
  for moves in [
    List<Move>(),
    [:north(560)],
    [:turn(half_turn), :slant(400, 560), :across(-400)],
    way_round[..3].list(),
  ] {
    expect refusal(thin_court(), moves) == :not_reached
  }
}

test "a turn that sweeps the prize past her elbow doesn't reach it, but the next step does" {
  aside: List<Move> = [:across(60)] + way_round + [:turn(-quarter_turn)]
  expect route.follow(doorstep, thin_court().solids, aside).touches(:ball(jewel))
  expect refusal(thin_court(), aside + [:north(0)]) == :not_reached
  expect refusal(thin_court(), aside + [:north(1)]) is none
}

test "a lid spoils the way round by ana, and not the one by kata" {
  lidded = thin_court(edits: [:add(lid)])
  expect refusal(lidded, way_round) == :not_reached
  expect route.follow(doorstep, lidded.solids, way_round).slice.fine_ana == 186 * fine
  expect refusal(lidded, [:turn(quarter_turn), :across(-240), :north(560), :across(240)]) is none
}

test "no route seals walls that aren't closed" {
  expect refusal(thin_court(edits: [:change(3, short_east_wall)]), way_round) == :not_closed
  expect refusal(Courtyard(design.blank), [:north(550)]) == :not_closed
}

// The Slant's back wall is behind the doorstep, so this would work only if she went through it.
test "a route is verified against the rest of the park too" {
  through: List<Move> = [:north(-400), :north(400)]
  expect refusal(thin_court(), through + way_round) == :not_reached
}

test "a route may have 1 km of walking and 25,000 moves, and no more" {
  set_time_limit(120s)
  extra = each(0, 1)
  pacing = List.filled_by(494, move => Move.north(if move % 2 == 0 { -200 } else { 200 }))
  far = pacing + [:slant(-40, -40), :slant(40, 40 + extra)] + way_round
  many = List.filled(24_996 + extra, Move.turn(0)) + way_round
  for moves in [far, many] {
    expect refusal(thin_court(), moves) == if extra == 0 { none } else { :too_long }
  }
}

test "any change to the walls makes it a draft, and a new name doesn't" {
  sealed = thin_court().sealed_by(way_round)
  changes: List<Edit> = [:add(lid), :remove(0), :change(3, short_east_wall), copy_of(courts.all[1])]
  for chosen in changes {
    expect sealed.redesigned(sealed.design.edited(chosen)).prize() is none
  }

  expect sealed.redesigned(sealed.design.edited(:rename("Mine"))).prize() == sealed.prize()
}

test "walls that fill the plot block neither its doorstep nor the way to any of the five prizes" {
  whole = Span(-500, 500)
  full = thin_court(edits: [:add(Extent { east: whole, north: Span(-500, -80), ana: whole })])
  expect doorstep.can_stand_among(full.solids)
  for prize in park.verified.prizes {
    expect route.follow(Visitor {}, full.solids, prize.route).touches(:ball(prize.jewel))
  }
}
