import math { tau }

const origin = Point { x: 0, y: 0 }

fn path_of(pairs: [(Int, Int)]) -> List<Point> { pairs.map(((x, y)) => Point { x, y }) }

test "a diamond winds once, though two of its corners are level with the center" {
  diamond = path_of([(2, 0), (0, 2), (-2, 0), (0, -2)])
  expect winding_number(diamond, origin) == 1
  expect winding_number(diamond.reversed(), origin) == -1
  expect winding_number(diamond + diamond + diamond, origin) == 3
  expect winding_number(diamond, Point { x: -3, y: 0 }) == 0
  expect winding_number(diamond, Point { x: -3, y: 2 }) == 0
}

test "the lobes of a figure of eight wind opposite ways" {
  eight = path_of([(4, -2), (4, 2), (-4, -2), (-4, 2)])
  expect winding_number(eight, Point { x: 3, y: 0 }) == 1
  expect winding_number(eight, Point { x: -3, y: 0 }) == -1
}

// With so few values, corners are often level with the center, which is the hard case.
type Small = Int where -4 <= it <= 4

test "counting crossings agrees with adding up angles" (pairs: List<(Small, Small)>) {
  path = pairs.map(((x, y)) => Point { x, y })
  var angle = 0.0
  for i, from in path {
    to = path[(i + 1) % path.size]
    (across, along) = (from.x * to.y - from.y * to.x, from.x * to.x + from.y * to.y)

    // A path through the center has no winding number.
    if across == 0 and along <= 0 { return }
    angle += F64(across).atan2(F64(along))
  }

  expect F64(winding_number(path, origin)).is_near(angle / tau, 1e-9)
}
