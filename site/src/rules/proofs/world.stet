// The lemmas behind `no_prize_without_a_turn`.
part of world

import ../slice

// A world's prizes are guarded by its solids, whatever else stands among them.
pub proof fn walls_guard(park: World, prize: Prize, solids: [Solid]) {
  require park.prizes.has(prize)
  require every solid in park.solids { solids.has(solid) }
  claim prize.is_guarded_by(solids)
}

pub proof fn flat_route_stays_out(prize: Prize, start: Visitor, solids: [Solid], moves: [Move]) {
  require prize.is_guarded_by(solids)
    and prize.room_shuts_out(start)
    and not start.is_in_any(solids)
  require every move in moves { not move.tilts() }
  require route.can_be_followed(start, solids, moves)

  spec end = route.end_of(start, solids, moves)
  claim prize.room_shuts_out(end) and not end.is_in_any(solids)

  if moves.last() is some(last) {
    flat_route_stays_out(prize, start, solids, moves[..moves.size - 1])
    before = route.end_of(start, solids, moves[..moves.size - 1])

    // The last move is a walk of some kind, or a turn that leaves the slice flat.
    if last is not :turn(_) {
      walk_stays_out(prize, solids, before, last.steps().0, last.steps().1)
    }
  }
}

// She can't touch a prize that shuts her out.
pub proof fn is_out_of_reach(prize: Prize, solids: [Solid], walker: Visitor) {
  require prize.is_guarded_by(solids) and prize.room_shuts_out(walker)
  claim not walker.touches(:ball(prize.jewel))

  prove every spot: Spot {
    if walker.footing().is_near(spot, walking.elbow_room) {
      not Solid.ball(prize.jewel).has(walker.slice.point(spot))
    }
  } by {
    space.ball_is_within_radius(prize.jewel, walker.slice.point(spot))
  }
}

// No walk changes that, whether it's straight or slanted.
pub proof fn walk_stays_out(
  prize: Prize,
  solids: [Solid],
  walker: Visitor,
  across: Int,
  north: Int,
) {
  require prize.is_guarded_by(solids)
    and prize.room_shuts_out(walker)
    and not walker.is_in_any(solids)
  claim prize.room_shuts_out(walker.walked(solids, across, north))

  if prize.is_level_with(walker) {
    // These are the whole numbers of steps east that leave her between the room's sides.
    east = Span(
      prize.room.east.low - walker.home_footing().across,
      prize.room.east.high - walker.slice.fine_east.ceil_div(fine),
    )

    ring = Ring {
      across: if walker.slice.turn == 0 { east } else { Span(-east.high, -east.low) },
      north: prize.room.north,
    }

    prove every inside: Footing, outside: Footing {
      if ring.is_left_by(inside, outside) {
        walker.is_blocked_at(inside, solids) or walker.is_blocked_at(outside, solids)
      }
    } by {
      way_out_is_blocked(prize, solids, walker, inside, outside)
    }

    // So the room is a ring of walls in her slice, which no walk crosses.
    prove walker.is_fenced_by(ring, solids)
  }
}

// How far east of her another footing of a flat slice is.
spec fn eastward(walker: Visitor, footing: Footing) -> Int {
  if walker.slice.turn == 0 { footing.across } else { -footing.across }
}

spec fn is_in_room(prize: Prize, walker: Visitor, footing: Footing) -> Bool {
  fine_east = walker.slice.fine_east + eastward(walker, footing) * fine
  prize.room.east.low * fine <= fine_east <= prize.room.east.high * fine
    and prize.room.north.has(footing.north)
}

proof fn way_out_is_blocked(
  prize: Prize,
  solids: [Solid],
  walker: Visitor,
  inside: Footing,
  outside: Footing,
) {
  require prize.is_guarded_by(solids) and prize.is_level_with(walker) and walker.slice.is_flat()
  require is_in_room(prize, walker, inside) and not is_in_room(prize, walker, outside)
  require (inside.across - outside.across).abs() + (inside.north - outside.north).abs() == 1
  claim walker.is_blocked_at(inside, solids) or walker.is_blocked_at(outside, solids)

  (first, second) = (along_flat(walker, inside), along_flat(walker, outside))

  // So one of the two is in a solid, and either way that's in her slice.
  prove prize.is_way_out(first, second)
  solid_is_in_slice(solids, walker, inside, first)
  solid_is_in_slice(solids, walker, outside, second)
}

spec fn along_flat(walker: Visitor, footing: Footing) -> Visitor {
  fine_east = walker.slice.fine_east + eastward(walker, footing) * fine
  Visitor { slice: slice.Slice { ..walker.slice, fine_east }, north: footing.north }
}

proof fn solid_is_in_slice(solids: [Solid], walker: Visitor, footing: Footing, there: Visitor) {
  require walker.slice.is_flat() and there.slice.fine_ana == walker.slice.fine_ana
  require there.slice.fine_east == walker.slice.fine_east + eastward(walker, footing) * fine
  require there.north == footing.north
  claim if there.is_in_any(solids) { walker.is_blocked_at(footing, solids) }

  prove every up in 0..=walking.body_height {
    spot = Spot { across: footing.across, north: footing.north, up }
    (fine_east, fine_ana) = (there.slice.fine_east, there.slice.fine_ana)
    footing.is_near(spot, 0)
      and walker.slice.point(spot) == space.Point { fine_east, north: footing.north, up, fine_ana }
  }
}
