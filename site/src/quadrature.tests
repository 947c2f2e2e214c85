import math { pi }

import ./helpers { circle, is_about, point, pole, zero }
import ./marks { Mark, factors }

test "1 / z gains a quarter turn along each side of a square" {
  square = [point(1, -1), point(1, 1), point(-1, 1), point(-1, -1)]
  integral = integrate(factors([pole(0, 0, 0)]), square)
  expect integral.trail.size == 5
  for sides, total in integral.trail { expect is_about(total, 0, F64(sides) * pi / 2.0) }
  expect is_about(integral.value, 0, 2.0 * pi)
}

test "a long edge that skims a triple pole is still accurate" {
  sliver = [point(-3.9, -0.1), point(3.9, -0.1), point(0, 2)]
  expect is_about(integrate(factors([pole(0, 0, 0, order: 3)]), sliver).value, 0, 0)
}

test "a path can go right through a cancelled pole" {
  cancelled = factors([pole(0, 1, 0), zero(0, 1, 0)])
  expect is_about(integrate(cancelled, circle(0, 0, 1).path()).value, 0, 0)
}

// The test of the residue theorem allows this much error, so it mustn't grow unnoticed.
test "only a part that's within 10⁻¹³ of the integral's size is taken for rounding" {
  (noise, signal) = (0.99e-10, -1.01e-10)
  one = Integral { value: Complex { re: noise, im: signal }, size: 1000.0, trail: [] }
  other = Integral { ..one, value: Complex { re: signal, im: noise } }
  expect one.uncertainty().is_near(1e-10, 1e-20)
  expect one.without_noise() == Complex { im: signal }
  expect other.without_noise() == Complex { re: signal }
}

test "however large the integral's size, a part that's over 10⁻⁹ is kept" {
  large = Integral { value: Complex { re: 0.99e-9, im: -1.01e-9 }, size: 1e20, trail: [] }
  expect large.without_noise() == Complex { im: -1.01e-9 }
}

fn on_line(poles: [(Mark, Side)], direction: Int = 1) -> Complex {
  sided = poles.map(((mark, side)) => SidedPole { at: mark.at, side })
  integrate_line(factors(poles.map(((mark, _)) => mark)), sided, direction).value
}

// Past ±16 there's still 0.125 of this to come.
test "1 / (x² + 1) is followed all the way to infinity, in either direction" {
  pair = [(pole(0, 0, 1), Side.above), (pole(1, 0, -1), Side.below)]
  expect is_about(on_line(pair), pi, 0) and is_about(on_line(pair, direction: -1), -pi, 0)
}

test "1 / (x - a) gives half a turn with symmetric limits, or nothing as a principal value" {
  expect is_about(on_line([(pole(0, 3.9, 2.9), :above)]), 0, pi)
  (side, half_turns) = each((Side.above, 1.0), (Side.on_path, 0.0), (Side.below, -1.0))
  expect is_about(on_line([(pole(0, -3.9, 0), side)]), 0, pi * half_turns)
}

test "the line threads between poles that are one step apart, and goes wide of a tall stack" {
  expect is_about(on_line([(pole(0, 3.9, 0), :above), (pole(1, 3.899, 0), :below)]), 0, 2000.0 * pi)
  crowd = List.filled_by(8, i => (pole(i, F64(i) * 0.001, 0, order: 3), Side.below))
  expect is_about(on_line(crowd), 0, 0)
}
