import ./exact { Fraction, Gaussian }
import ./helpers { pole, zero }
import ./marks { factors }

fn pi_times(re: Int, im: Int, over: Int) -> Value {
  Value { times_pi: Fraction { top: Gaussian(re, im), bottom: Gaussian(over) } }
}

test "real numbers of every size" {
  expect real(3.14159, 4) == "3.142"
  expect real(-100.0, 4) == "−100"
  expect real(0.99999, 4) == "1"
  expect real(9999.9, 4) == "1×10⁴"
  expect real(0.00000025, 4) == "2.5×10⁻⁷"
  expect real(-0.0, 4) == "0"
}

test "complex numbers leave out what needn't be said" {
  expect decimal(Complex {}) == "0"
  expect decimal(Complex { im: -1.0 }) == "−i"
  expect decimal(Complex { re: 2.0, im: 1.0 }) == "2 + i"
  expect decimal(Complex { re: -1.5, im: -0.25 }) == "−1.5 − 0.25i"
}

test "exact values are in lowest terms" {
  expect exactly(pi_times(0, 0, 7)) == "0"
  expect exactly(pi_times(0, 14, 7)) == "2πi"
  expect exactly(pi_times(3, 0, -6)) == "−π/2"
  expect exactly(pi_times(6, -8, 50)) == "(3 − 4i)π/25"
}

test "a value that's only nearly a short fraction isn't called one" {
  expect exactly(pi_times(1_000_000_000_001, 0, 1_000_000_000_000)) is none
  expect exactly(pi_times(1, 0, 1_000_000_000_000)) is none
}

test "a formula subtracts each place, and leaves out what cancels" {
  function = factors([
    pole(0, 1, -2, order: 2),
    pole(1, 0, -1),
    zero(0, 0, 0, order: 3),
    pole(2, 2, 2),
    zero(1, 2, 2),
  ])
  expect numerator(function) == ["z³"]
  expect denominator(function) == ["(z − 1 + 2i)²", "(z + i)"]
}
