import random

import ./complex { Complex }
import ./helpers { point, pole, zero }
import ./marks { Mark, Name, most_of_a_kind }
import ./sight { turns_seen_from }
import ./winding { winding_number }

test "a spiral keeps its turns, however large it is" {
  (laps, radius) = (each(1, 2, 7), each(0.2, 1.0, 2.8))
  angles = List.filled_by(63 * laps, i => F64(i) / 10.0)
  stroke = angles.map(angle => point(radius * angle.cos(), radius * angle.sin()))
  drawn = contour_along(stroke, Rational([]))
  expect winding_number(drawn.path(), point(0, 0)) == laps
}

test "a dot or a single straight move isn't a loop" {
  expect contour_along([], Rational([])) fails Refusal.too_short
  expect contour_along([point(0, 0), point(0.1, 0)], Rational([])) fails Refusal.too_short
  expect contour_along([point(0, 0), point(3, 0)], Rational([])) fails Refusal.too_short
}

// What a steady hand draws in going straight from each corner to the next.
fn stroke_through(corners: [Point]) -> List<Point> {
  var stroke: List<Point> = [corners[0]]
  for i in 1..corners.size {
    (from, along) =
      (Complex.at(corners[i - 1]), Complex.at(corners[i]) - Complex.at(corners[i - 1]))
    moves = (along.abs() / 0.05).ceil().to_int_clamped()
    for k in 1..=moves {
      stroke.push((from + along * (F64(k) / F64(moves))).nearest_point())
    }
  }

  stroke
}

test "three sides of a box go around what's beside the stroke's end" {
  stroke = stroke_through([point(0, 0), point(2.5, 0), point(2.5, 2.5), point(0.2, 2.5)])
  drawn = contour_along(stroke, Rational([]))
  expect winding_number(drawn.path(), point(0.4, 2.2)) == 1
}

// Rounding off a corner takes some room, but no more than half of the 1.2 between two handles.
test "the path passes within 0.6 of all that was drawn" {
  var dice = random.new(each(0..200)), corners = List<Point>()
  for _ in 0..3 + dice.below(3) {
    corners.push(Point { x: dice.below(6001) - 3000, y: dice.below(4001) - 2000 })
  }

  stroke = stroke_through(corners)
  path = contour_along(stroke, Rational([])).path()
  for at in stroke { expect path.any(near => near.is_within(600, at)) }
}

// A few straight lines and arcs, which may cross, stay open or leave the board. The hand may shake,
// and may move slowly or in leaps.
fn some_stroke(edit dice: random.Rng) -> List<Point> {
  (pace, shake) = ([0.02, 0.1, 0.5][dice.below(3)], [0.0, 0.03][dice.below(2)])
  var at = Complex { re: dice.float() * 6.0 - 3.0, im: dice.float() * 4.0 - 2.0 }
  var stroke: List<Point> = [at.nearest_point()], heading = 0.0
  for _ in 0..2 + dice.below(5) {
    if dice.below(2) == 0 { heading = (-at).angle() + dice.float() * 3.0 - 1.5 }
    bend = [0.0, 0.5, -0.5, 1.0, -1.0, 4.0, -4.0][dice.below(7)]
    for _ in 0..((1.0 + dice.float() * 3.0) / pace).to_int_clamped() {
      heading += bend * pace
      at += Complex { re: heading.cos(), im: heading.sin() } * pace
      stroke.push((at + Complex { re: dice.float(), im: dice.float() } * shake).nearest_point())
    }
  }

  stroke
}

// Poles that the loop keeps 0.2 from, mostly only just. They leave room to pass them on the board.
fn poles_beside(stroke: [Point], edit dice: random.Rng) -> List<Mark> {
  var poles = List<Mark>()
  for _ in 0..40 {
    from = Complex.at(stroke[dice.below(stroke.size)])
    closing = Complex.at(stroke[0]) - Complex.at(stroke[stroke.size - 1])
    near = if dice.below(4) > 0 { from } else { Complex.at(stroke[0]) - closing * dice.float() }
    angle = dice.float() * 6.3
    at = (near + Complex { re: angle.cos(), im: angle.sin() } * 0.24).nearest_point()
    if at.x.abs() > 3750 or at.y.abs() > 2750 or poles.size == most_of_a_kind { continue }
    if turns_seen_from(at, stroke, keeping: 200.0) is none { continue }
    poles.push(Mark { name: Name { kind: :pole, index: poles.size }, at })
  }

  poles
}

test "a loop that keeps 0.2 from every pole is drawn, clear of them and with its own turns" {
  var dice = random.new(each(0..500))
  stroke = some_stroke(edit dice)
  poles = poles_beside(stroke, edit dice)
  path = contour_along(stroke, Rational(poles)).path()
  for mark in poles {
    expect turns_seen_from(mark.at, path) == turns_seen_from(mark.at, stroke)
  }
}

// Goes around a square whose sides are 1 from the origin.
fn square_laps(laps: Int) -> List<Point> {
  corners = [point(1, 1), point(-1, 1), point(-1, -1), point(1, -1)]
  stroke_through(List.filled_by(4 * laps, i => corners[i % 4]))
}

test "a loop that needs too many handles is refused, unless it's nearer than 0.2 to a pole" {
  expect contour_along(square_laps(30), Rational([pole(0, 0.8, 0)])) fails Refusal.too_winding
  _ = contour_along(square_laps(30), Rational([pole(0, 0.801, 0)]))

  // The line that closes the loop counts too.
  stroke = square_laps(30) + [point(3, -2)]
  expect contour_along(stroke, Rational([pole(0, 0, 0)])) fails Refusal.too_winding
  _ = contour_along(stroke, Rational([pole(0, 0, 0), pole(1, 2, -0.5)]))
}

test "a cancelled pole is no reason to refuse a loop, and no excuse for one that's wrong" {
  cancelled = [pole(0, 1, 0), zero(0, 1, 0)]
  _ = contour_along(square_laps(30), Rational([pole(0, 0, 0), zero(0, 0, 0)]))
  expect contour_along(
    square_laps(30),
    Rational(cancelled + [pole(1, 0, 0)]),
  ) fails Refusal.too_winding
}

test "ten tight laps between two poles are all kept" {
  stroke =
    List.filled_by(630, i => point(0.21 * (F64(i) / 10.0).cos(), 0.21 * (F64(i) / 10.0).sin()))
  path = contour_along(stroke, Rational([pole(0, 0, 0), pole(1, 0.42, 0)])).path()
  expect turns_seen_from(point(0, 0), path) == 10 and turns_seen_from(point(0.42, 0), path) == 0
}

test "a loop that leaves the board is drawn along its edge, if that leaves 0.1 to pass a pole" {
  stroke = stroke_through([point(2, -1), point(5, -1), point(5, 1), point(2, 1)])
  path = contour_along(stroke, Rational([pole(0, 3.8, 0)])).path()
  expect turns_seen_from(point(3.8, 0), path) == 1
  expect contour_along(stroke, Rational([pole(0, 3.9, 0)])) fails Refusal.past_the_edge
}

test "a stroke that ends off the board is closed from where it ended" {
  stroke = stroke_through([point(-3, -2), point(-3, 2), point(13, 2)])
  path = contour_along(stroke, Rational([pole(0, 2, 0)])).path()
  expect turns_seen_from(point(2, 0), path) == -1
}

test "an open stroke's path runs straight back, even with no pole to say so" {
  stroke = List.filled_by(32, i => point(2.5 * (F64(i) / 10.0).cos(), 2.5 * (F64(i) / 10.0).sin()))
  expect contour_along(stroke, Rational([])).path().all(at => at.y >= 0)
}
