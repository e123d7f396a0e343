import ./angle { quarter_turn }
import ./space { Hyperbox }

fn wall(east: Span, north: Span, ana: Span = Span(-50, 50)) -> Solid {
  :box(Hyperbox { east, north, up: Span(0, 200), ana })
}

const walls: List<Solid> = [
  wall(Span(-210, 210), Span(90, 110)),
  wall(Span(-210, 210), Span(490, 510)),
  wall(Span(-210, -190), Span(90, 510)),
  wall(Span(190, 210), Span(90, 510)),
]

const prize = Prize {
  jewel: Hyperball { east: 0, north: 300, up: 70, ana: 0, radius: 20 },
  room: Area { east: Span(-200, 200), north: Span(100, 500) },
  footprint: Area { east: Span(-210, 210), north: Span(90, 510) },
  route: [:turn(quarter_turn), :across(100), :north(300), :across(-100)],
}

fn refusal(solids: [Solid], offered: Prize) -> Refusal? {
  var world = World(solids)
  world.seal(offered) catch reason {
    expect world.prizes.is_empty()
    return reason
  }

  expect world.prizes == [offered]
  none
}

test "a prize is sealed when its route goes around a wall through ana" {
  expect refusal(walls, prize) is none
}

test "a route that walks into the wall, stops short or is empty is refused" {
  expect refusal(walls, Prize { ..prize, route: [:north(300)] }) == :not_reached
  expect refusal(walls, Prize { ..prize, route: prize.route[..3] }) == :not_reached
  expect refusal(walls, Prize { ..prize, route: [] }) == :not_reached
}

test "a lid on the route's side of the room spoils it, and one on the other side doesn't" {
  expect refusal(walls + [wall(Span(-210, 210), Span(90, 510), ana: Span(50, 60))], prize)
    == :not_reached
  expect refusal(walls + [wall(Span(-210, 210), Span(90, 510), ana: Span(-60, -50))], prize) is none
}

test "a room that lacks any one of its walls isn't sealed" {
  missing = each(0..4)
  expect refusal(walls[..missing] + walls[missing + 1..], prize) == :not_sealed
}

test "a jewel outside its room isn't sealed" {
  outside = Prize { ..prize, jewel: Hyperball { ..prize.jewel, north: 0 }, route: [] }
  expect refusal(walls, outside) == :not_sealed
}

test "a jewel that reaches past its walls toward ana or kata isn't sealed" {
  front = walls[0].bounds()
  shallow = Solid.box(Hyperbox { ..front, ana: each(Span(-50, 19), Span(-19, 50)) })
  expect refusal(walls[1..] + [shallow], prize) == :not_sealed
  expect refusal(walls[1..] + [Solid.box(Hyperbox { ..front, ana: Span(-20, 20) })], prize) is none
}

test "a room isn't sealed if the gate is in its wall, since she could walk on through it" {
  expect refusal(walls[1..] + [wall(Span(-210, 210), Span(0, 110))], prize) == :not_sealed
}
