import ./helpers { circle }

test "arrowheads follow the path, in the picture's clockwise degrees" {
  ring = circle(0, 0, 1)
  expect arrows(ring).map(arrow => arrow.degrees) == [-135.0, 135.0, 45.0, -45.0]
  expect arrows(ring.reversed()).map(arrow => arrow.degrees) == [45.0, -45.0, -135.0, 135.0]
}
