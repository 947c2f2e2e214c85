const square: List<Point> = [
  Point { x: -1000, y: -1000 },
  Point { x: 1000, y: -1000 },
  Point { x: 1000, y: 1000 },
  Point { x: -1000, y: 1000 },
]

test "the middle of a long edge can be too close, on either side" {
  expect grazes(square, Point { x: 0, y: 901 })
  expect grazes(square, Point { x: 0, y: 1099 })
  expect not grazes(square, Point { x: 0, y: 900 })
  expect not grazes(square, Point { x: 0, y: 1100 })
}

test "the closing edge counts" { expect grazes(square, Point { x: -1000, y: 0 }) }

test "past a corner, the distance is to the corner" {
  expect grazes(square, Point { x: 1060, y: 1079 })
  expect not grazes(square, Point { x: 1060, y: 1080 })
  expect not grazes(square, Point { x: 3000, y: 1000 })
}
