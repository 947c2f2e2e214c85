import ./helpers { point }
import ./winding { winding_number }

test "a spiral keeps its turns, however large it is" {
  (laps, radius) = (each(1, 2, 7), each(0.2, 1.0, 2.8))
  angles = List.filled_by(63 * laps, i => F64(i) / 10.0)
  stroke = angles.map(angle => point(radius * angle.cos(), radius * angle.sin()))
  drawn = contour_along(stroke) else panic("it's long enough")
  expect winding_number(drawn.path(), point(0, 0)) == laps
}

test "a dot or a single straight move isn't a loop" {
  expect contour_along([]) is none
  expect contour_along([point(0, 0), point(0.1, 0)]) is none
  expect contour_along([point(0, 0), point(3, 0)]) is none
}
