import math { pi }

const screen = Screen { width: 800.0, height: 600.0 }
const level = Camera(Vector(0, 0, 100), 0.0, 0.0, screen, 500.0)

test "facing north, across is to the right and up is toward the top" {
  expect level.project(Vector(200, 1000, 300)) == Pixel { x: 500.0, y: 200.0 }
  expect level.project(Vector(0, -10, 100)) is none
  expect level.row_of_ground(1000.0) == 350.0
}

test "a floor that runs behind the camera is cut off there, and not turned upside down" {
  floor = [Vector(-50, -500, 0), Vector(50, -500, 0), Vector(50, 500, 0), Vector(-50, 500, 0)]
  expect Frame.around(level.outline_of(floor)).top == 400.0
}

test "the ground under a pixel is the ground that's drawn there" {
  tilted = Camera(Vector(0, 0, 100), pi / 2.0, pi / 4.0, screen, 500.0)
  middle = tilted.ground_under(Pixel { x: 400.0, y: 300.0 }) else panic("it looks down")
  expect (middle - Vector(100, 0, 0)).length() < 1e-9
  expect level.ground_under(Pixel { x: 500.0, y: 350.0 }) == Vector(200, 1000, 0)
  expect level.ground_under(Pixel { x: 500.0, y: 300.0 }) is none
}
