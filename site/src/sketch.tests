import random

import ./helpers { point }
import ./winding { winding_number }

test "a spiral keeps its turns, however large it is" {
  (laps, radius) = (each(1, 2, 7), each(0.2, 1.0, 2.8))
  angles = List.filled_by(63 * laps, i => F64(i) / 10.0)
  stroke = angles.map(angle => point(radius * angle.cos(), radius * angle.sin()))
  drawn = contour_along(stroke) else panic("it's long enough")
  expect winding_number(drawn.path(), point(0, 0)) == laps
}

test "a dot or a single straight move isn't a loop" {
  expect contour_along([]) is none
  expect contour_along([point(0, 0), point(0.1, 0)]) is none
  expect contour_along([point(0, 0), point(3, 0)]) is none
}

// What a steady hand draws in going straight from each corner to the next.
fn stroke_through(corners: [Point]) -> List<Point> {
  var stroke: List<Point> = [corners[0]]
  for i in 1..corners.size {
    (from, along) =
      (Complex.at(corners[i - 1]), Complex.at(corners[i]) - Complex.at(corners[i - 1]))
    moves = (along.abs() / 0.05).ceil().to_int_clamped()
    for k in 1..=moves {
      stroke.push((from + along * (F64(k) / F64(moves))).nearest_point())
    }
  }

  stroke
}

test "three sides of a box go around what's beside the stroke's end" {
  stroke = stroke_through([point(0, 0), point(2.5, 0), point(2.5, 2.5), point(0.2, 2.5)])
  drawn = contour_along(stroke) else panic("it's long enough")
  expect winding_number(drawn.path(), point(0.4, 2.2)) == 1
}

// Rounding off a corner takes some room, but no more than half of the 1.2 between two handles.
test "the path passes within 0.6 of all that was drawn" {
  var dice = random.new(each(0..200)), corners = List<Point>()
  for _ in 0..3 + dice.below(3) {
    corners.push(Point { x: dice.below(6001) - 3000, y: dice.below(4001) - 2000 })
  }

  stroke = stroke_through(corners)
  path = (contour_along(stroke) else panic("it's long enough")).path()
  for at in stroke { expect path.any(near => near.is_within(600, at)) }
}
