import random
import ./drawn
import ./model

const hoarding = Wall { from: Spot { x: 10, y: -5 }, to: Spot { x: 10, y: 5 }, top: 4 }
const machine = Point { x: 0, y: 0, z: 1 }

fn is_screened(x: Coordinate, y: Coordinate, z: Coordinate) -> Bool {
  hoarding.crosses(machine, Point { x, y, z })
}

test "a wall is only in the way of what's behind it" {
  expect is_screened(20, 0, 1)
  expect not is_screened(9, 0, 1)
  expect not is_screened(-20, 0, 1)
  expect not is_screened(20, 11, 1)
  expect not is_screened(0, 0, 1)
}

test "an upper floor sees over a wall" {
  expect is_screened(20, 0, 6.99)
  expect not is_screened(20, 0, 7)
  expect not is_screened(20, 0, 60)
}

test "touching a wall isn't crossing it" {
  expect is_screened(20, 9.99, 1)
  expect not is_screened(20, 10, 1)
  expect not is_screened(10, 0, 1)
  expect not hoarding.crosses(Point { x: 10, y: -9, z: 1 }, Point { x: 10, y: 9, z: 1 })
}

test "it doesn't matter which end is which" (wall: Wall, a: Point, b: Point) {
  turned = Wall { from: wall.to, to: wall.from, top: wall.top }
  expect wall.crosses(a, b) == wall.crosses(b, a)
  expect wall.crosses(a, b) == turned.crosses(a, b)
}

test "any distance or detour is an ordinary number" (wall: Wall, a: Point, b: Point) {
  expect 0.0 <= distance(a, b) < 1e7 and 0.0 <= wall.detour(a, b) < 1e7
}

expect distance(machine, Point { x: 3, y: -4, z: 13 }) == 13.0

test "the way over a wall" {
  // Two triangles with sides of 3, 4 and 5.
  (near, far) = (Point { x: 6, y: 0, z: 1 }, Point { x: 14, y: 0, z: 1 })
  expect (hoarding.detour(near, far) - 2.0).abs() < 1e-9

  // At a slant, it's the diagonal of 10 over the top and 6 along it.
  slanted = hoarding.detour(Point { ..near, y: -3 }, Point { ..far, y: 3 })
  expect (slanted - (F64(136.0).sqrt() - 10.0)).abs() < 1e-9
}

test "the way over a diagonal wall, from a pit near it to a window far from it" {
  // The wall runs along (3, 4). The pit is 5 m from it and 12 m below its top, which makes 13 m.
  // The window is 20 m from it and 15 m above, which makes 25 m, and is 10 m farther along.
  wall = Wall { from: Spot { x: -30, y: -40 }, to: Spot { x: 30, y: 40 }, top: 4 }
  (pit, window) = (Point { x: 4, y: -3, z: -8 }, Point { x: -10, y: 20, z: 19 })
  straight = F64(14 * 14 + 23 * 23 + 27 * 27).sqrt()
  expect wall.crosses(pit, window)
  expect (wall.detour(pit, window) - (F64(38.0).hypot(10.0) - straight)).abs() < 1e-9
}

test "a detour is the shortest way past any wall, wherever the site is on the grid" (seed: u64) {
  var rng = random.new(seed)
  for _ in 0..20 {
    (wall, a, b) = (drawn.wall(edit rng), drawn.point(edit rng), drawn.point(edit rng))
    expect wall.crosses(a, b) == (model.sight(wall, a, b) is :blocked)
    if not wall.crosses(a, b) { continue }
    expect (wall.detour(a, b) - model.detour(wall, a, b)).abs() < 1e-9

    (east, north) = (Meters(836_694), Meters(819_070))
    moved = Wall {
      from: Spot { x: wall.from.x + east, y: wall.from.y + north },
      to: Spot { x: wall.to.x + east, y: wall.to.y + north },
      top: wall.top,
    }

    ends = [a, b].map(end => Point { x: end.x + east, y: end.y + north, z: end.z })
    expect moved.detour(ends[0], ends[1]) == wall.detour(a, b)
  }
}

test "a detour is the shortest way past a wall of any width" (seed: u64) {
  var rng = random.new(seed)
  for _ in 0..20 {
    (wall, a, b) = drawn.in_the_way(edit rng)
    expect (wall.detour(a, b) - model.detour(wall, a, b)).abs() < 1e-9
  }
}
