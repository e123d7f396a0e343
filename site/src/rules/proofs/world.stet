// The lemmas behind `no_prize_without_a_turn`.
part of world

import ../slice

proof fn flat_route_stays_out(park: World, prize: Prize, moves: [Move]) {
  require park.prizes.has(prize)
  require every move in moves { not move.tilts() }
  require route.can_be_followed(at_gate, park.solids, moves)

  spec end = route.end_of(at_gate, park.solids, moves)
  claim prize.shuts_out(end) and not end.is_in_any(park.solids)

  if moves.last() is some(last) {
    flat_route_stays_out(park, prize, moves[..moves.size - 1])
    before = route.end_of(at_gate, park.solids, moves[..moves.size - 1])

    // The last move is a walk of some kind, or a turn that leaves the slice flat.
    if last is not :turn(_) {
      walk_stays_out(park, prize, before, last.steps().0, last.steps().1)
    }
  }
}

// She can't touch a prize that shuts her out.
pub proof fn is_out_of_reach(park: World, prize: Prize, walker: Visitor) {
  require park.prizes.has(prize) and prize.shuts_out(walker)
  claim not walker.touches(:ball(prize.jewel))

  prove every spot: Spot {
    if walker.footing().is_near(spot, walking.elbow_room) {
      not Solid.ball(prize.jewel).has(walker.slice.point(spot))
    }
  } by {
    space.ball_is_within_radius(prize.jewel, walker.slice.point(spot))
  }
}

// No walk changes that, whether it's straight or slanted.
pub proof fn walk_stays_out(park: World, prize: Prize, walker: Visitor, across: Int, north: Int) {
  require park.prizes.has(prize) and prize.shuts_out(walker) and not walker.is_in_any(park.solids)
  claim prize.shuts_out(walker.walked(park.solids, across, north))

  if prize.is_level_with(walker) {
    east = prize.room.across.shifted(-walker.home_footing().across)
    ring = Ring {
      ..prize.room,
      across: if walker.slice.turn == 0 { east } else { Span(-east.high, -east.low) },
    }

    prove every footing: Footing {
      if ring.has_on_edge(footing) {
        not footing.is_clear_of(walker.slice.sections(park.solids), 0)
      }
    } by {
      edge_shows_as_section(prize, park.solids, walker, footing)
    }

    // So the room is a ring of walls in her slice, which no walk crosses.
    prove ring.is_walled_by(walker.slice.sections(park.solids))
  }
}

proof fn edge_shows_as_section(prize: Prize, solids: [Solid], walker: Visitor, footing: Footing) {
  require prize.is_walled_by(solids) and prize.is_level_with(walker) and walker.slice.is_flat()

  spec eastward = if walker.slice.turn == 0 { footing.across } else { -footing.across }
  spec east = walker.home_footing().across + eastward

  require prize.room.across.low <= east <= prize.room.across.high
  require prize.room.has_on_edge(Footing { across: east, north: footing.north })

  claim not footing.is_clear_of(walker.slice.sections(solids), 0)

  (fine_east, north) = (walker.slice.fine_east + eastward * fine, footing.north)
  prove Visitor { slice: slice.Slice { ..walker.slice, fine_east }, north }.is_in_any(solids)
  prove every up in 0..=walking.body_height {
    spot = Spot { across: footing.across, north, up }
    point = space.Point { fine_east, north, up, fine_ana: walker.slice.fine_ana }
    footing.is_near(spot, 0) and walker.slice.point(spot) == point
  }
}
