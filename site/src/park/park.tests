import ../rules/route { Move }

test "there's a prize in each of the five courts" { expect verified.prizes.size == 5 }

test "nothing is in the way of any move of any route, and each ends at home on its prize" {
  for prize in verified.prizes {
    var walker = at_gate
    for move in prize.route {
      unhindered = route.after_move(walker, [], move)
      walker = route.after_move(walker, verified.solids, move)
      expect walker == unhindered
    }

    expect walker == at_gate.walked([], prize.jewel.east, prize.jewel.north)
  }
}

test "without its turns, no route reaches its prize" {
  for prize in verified.prizes {
    flat = prize.route.filter(move => move is not :turn(_))
    expect not route.follow(at_gate, verified.solids, flat).touches(:ball(prize.jewel))
  }
}
