import math { tau }
import random

import ./complex { Complex }
import ./grid { board_x, board_y }
import ./helpers { point, pole, some_line_scene, some_scene, zero }
import ./rational { Rational }
import ./reading { Reading, contribution }

// The radius of the circle around the first mark, in grid steps.
fn radius_among(placed: [Mark]) -> Int {
  circle_around(placed[0].at, placed).handles[0].at.x - placed[0].at.x
}

fn has_value(placed: [Mark]) -> Bool {
  Reading(Rational(placed), circle_around(placed[0].at, placed).path()).value() is not none
}

test "the radius is 0.5, or half the distance to the nearest other pole" {
  a = pole(0, 0, 0)
  expect radius_among([a]) == 500 and radius_among([a, pole(1, 0, -1)]) == 500
  expect radius_among([a, pole(1, 0, -0.998)]) == 499
  expect radius_among([a, pole(1, 0.9, 0), pole(2, -0.3, 0.4), pole(3, 0, 0.7)]) == 250
  expect radius_among([a, pole(1, 0.5, 0.5)]) == 354 and radius_among([a, pole(1, 0.601, 0)]) == 300
}

test "only a pole that's left after cancelling, and is somewhere else, is in the way" {
  (a, b) = (pole(0, 0, 0), pole(1, 0.4, 0, order: 2))
  expect radius_among([a, pole(1, 0, 0), zero(0, 0.2, 0)]) == 500
  expect radius_among([a, b, zero(0, 0.4, 0, order: each(2, 3))]) == 500
  expect radius_among([a, b, zero(0, 0.4, 0)]) == 200
  expect radius_among([a, b, zero(0, 0, 0)]) == 200
}

test "near the edge, the circle shrinks only as far as its handles need" {
  sign = each(1.0, -1.0)
  expect radius_among([pole(0, sign * 3.4, sign * 2.467)]) == 500
  expect radius_among([pole(0, sign * 3.401, 0)]) == 499
  expect radius_among([pole(0, 0, sign * 2.468)]) == 499
  expect radius_among([pole(0, sign * 3.6, 2.7)]) == 231
  expect has_value([pole(0, sign * 3.79, sign * 2.8)])
  expect radius_among([pole(0, sign * 3.8, 0)]) fails Refusal.near_the_edge
  expect radius_among([pole(0, 0, sign * 2.85)]) fails Refusal.near_the_edge
  expect radius_among([pole(0, sign * 3.9, sign * 2.9)]) fails Refusal.near_the_edge
}

test "a circle fits between any two poles that are over 0.001 apart" {
  for x in -12..=12 {
    for y in -12..=12 {
      placed = [pole(0, 1, -1), pole(1, 1.0 + F64(x) / 1000.0, -1.0 + F64(y) / 1000.0)]
      if x.abs() + y.abs() == 1 {
        expect radius_among(placed) fails Refusal.near_another_pole
      } else {
        expect radius_among(placed) > 0
      }
    }
  }
}

test "a circle of any radius is drawn, and has a value once the poles are 0.21 apart" {
  for steps in 2..=1001 {
    placed = [pole(0, -1, 1), pole(1, -1, 1.0 - F64(steps) / 1000.0)]
    expect radius_among(placed) == steps / 2
    if steps <= 200 { expect not has_value(placed) }
    if steps >= 210 { expect has_value(placed) }
  }
}

// This is a plain model, in floats. It gives the radius that the other poles allow, and the room
// that the edge leaves.
fn radius_and_room(center: Point, function: Rational) -> (F64, F64) {
  others = function.poles.filter(other => other.at != center)
  halves = others.map(other => (Complex.at(other.at) - Complex.at(center)).abs() * 500.0)
  (
    min(halves.min() else 500.0, 500.0),
    min(F64(board_x - center.x.abs()), F64(board_y - center.y.abs()) / (tau / 6.0).sin()),
  )
}

test "each pole of a generated scene gets its circle, which gives its own contribution" {
  set_time_limit(120s)
  var dice = random.new(each(1..=150))
  placed = if dice.below(2) == 0 {
    some_scene(edit dice).marks
  } else {
    some_line_scene(edit dice).0
  }

  function = Rational(placed)
  for mark in placed.filter(mark => mark.name.kind == :pole) {
    (wanted, room) = radius_and_room(mark.at, function)
    circle = circle_around(mark.at, placed) catch refusal {
      expect if refusal == :near_the_edge { room < min(wanted, 105.0) } else { wanted < 0.6 }
      continue
    }

    radius = min(wanted, room)
    expect circle.handles.size == 6 and not circle.is_reversed
    for i, handle in circle.handles {
      angle = tau * F64(i) / 6.0
      expect F64(handle.at.x - mark.at.x).is_near(radius * angle.cos(), 1.0)
      expect F64(handle.at.y - mark.at.y).is_near(radius * angle.sin(), 1.0)
      expect not handle.is_corner
    }

    value = Reading(function, circle.path()).value() else {
      expect wanted < 105.0
      continue
    }

    own = function.poles.first_where(pole => pole.at == mark.at)
    rest = if own is some(left) { value.minus(contribution(left, 2)) } else { value }
    expect rest.times_pi.is_zero()
  }
}
