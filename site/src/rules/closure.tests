import random

fn wall(east: (Int, Int), north: (Int, Int), ana: (Int, Int) = (-130, 130)) -> Wall {
  Wall(Extent {
    east: Span(east.0, east.1),
    north: Span(north.0, north.1),
    ana: Span(ana.0, ana.1),
  })
}

fn all_but_east(reach: Int) -> List<Wall> {
  whole = (-reach, reach)
  low = (-reach, 30 - reach)
  high = (reach - 30, reach)
  [wall(whole, low), wall(whole, high), wall(low, whole)]
}

fn four_walls(reach: Int) -> List<Wall> {
  all_but_east(reach) + [wall((reach - 30, reach), (-reach, reach))]
}

fn square(reach: Int) -> Ring {
  Ring { across: Span(-reach, reach), north: Span(-reach, reach) }
}

test "four walls close a room, from the smallest to the largest, and three don't" {
  (reach, missing) = (each(110, 300, 500), each(0..4))
  walls = four_walls(reach)
  expect room_among(walls) == square(reach - 30)
  expect room_among(walls[..missing] + walls[missing + 1..]) is none
  expect room_among([]) is none
}

test "a side has to reach 50 cm each way, in one wall or in several" {
  east = (270, 300)
  north = (-270, 270)
  short = all_but_east(300) + [wall(east, north, ana: (-40, 130))]
  expect room_among(short) is none
  expect room_among(short + [wall(east, north, ana: (-50, -40))]) == square(270)
  expect room_among(short + [wall(east, north, ana: (-130, -50))]) is none
  expect room_among(all_but_east(300) + [wall(east, north, ana: (-50, 40))]) is none
}

test "walls that only touch make a side together, and a gap of 10 cm spoils it" {
  inner = all_but_east(300) + [wall((270, 300), (-270, 0))]
  expect room_among(inner + [wall((300, 330), (0, 300))]) is not none
  expect room_among(inner + [wall((300, 330), (10, 300))]) is none
  expect room_among(inner + [wall((310, 330), (0, 300))]) is none
}

test "a room that's beside the middle doesn't count" {
  east = (100, 400)
  north = (-200, 200)
  expect room_among([
    wall(east, (-200, -170)),
    wall(east, (170, 200)),
    wall((100, 130), north),
    wall((370, 400), north),
  ]) is none
}

test "of two rooms, one inside the other, the inner is the prize's" {
  expect room_among(four_walls(200) + four_walls(450)) == square(170)
  expect room_among(all_but_east(200) + four_walls(450)) == square(420)
  expect room_among(four_walls(200) + all_but_east(450)) == square(170)
}

// A slow model, which tries every rectangle out to 130 cm, at a point every 5 cm.
fn closed_rooms(walls: [Wall]) -> List<Ring> {
  var solid = Set<(Int, Int)>(), rooms = List<Ring>()
  for x in -130..=130 by 5 {
    for y in -130..=130 by 5 {
      if is_unbroken_at(x, y, walls) { solid.add((x, y)) }
    }
  }

  for number in 0..1296 {
    (west, east) = (-80 - number % 6 * 10, 80 + number / 6 % 6 * 10)
    (south, north) = (-80 - number / 36 % 6 * 10, 80 + number / 216 * 10)
    if every_five(west, east).all(x => solid.has((x, south)) and solid.has((x, north)))
        and every_five(south, north).all(y => solid.has((west, y)) and solid.has((east, y))) {
      rooms.push(Ring { across: Span(west, east), north: Span(south, north) })
    }
  }

  rooms
}

fn every_five(from: Int, to: Int) -> List<Int> {
  List.filled_by((to - from) / 5 + 1, step => from + step * 5)
}

fn is_unbroken_at(east: Int, north: Int, walls: [Wall]) -> Bool {
  here = walls.filter(other => other.extent.east.has(east) and other.extent.north.has(north))
  every_five(-50, 50).all(ana => here.any(other => other.extent.ana.has(ana)))
}

// Each lies along one side of a small room, and may fall short in length or in depth.
fn ragged_wall(number: Int, edit dice: random.Rng) -> Wall {
  near = 80 + dice.below(3) * 10
  far = near + 10 + dice.below(3) * 10
  thick = if number % 2 == 0 { (near, far) } else { (-far, -near) }
  long = [(-130, 130), (-100, 100), (-130, 0), (0, 130), (10, 130), (-90, 120)][dice.below(6)]
  ana = [(-50, 50), (-130, 130), (-50, 0), (0, 60), (-40, 50), (-60, -40)][dice.below(6)]
  if number % 4 < 2 { wall(thick, long, ana: ana) } else { wall(long, thick, ana: ana) }
}

test "ragged walls are closed just when the slow model finds a room" {
  set_time_limit(120s)
  var dice = random.new(1), closed = 0
  for _ in 0..200 {
    var walls = List<Wall>()
    for number in 0..24 { walls.push(ragged_wall(number, edit dice)) }
    rooms = closed_rooms(walls)
    if room_among(walls) is some(room) {
      expect rooms.has(room)
      closed += 1
    } else {
      expect rooms.is_empty()
    }
  }

  expect 40 < closed < 160
}
