import ./helpers { point }

test "arrowheads follow the path, in the picture's clockwise degrees" {
  square = [point(0, 0), point(1.5, 0), point(1.5, 1.5), point(0, 1.5)]
  expect arrows(square).map(arrow => arrow.degrees) == [0.0, -90.0, -180.0, 90.0]
}
