test "a list of poles reads as a sentence" {
  expect poles(["A"]) == "pole A"
  expect poles(["A", "B", "D"]) == "poles A, B and D"
}

fn verdict_on(sampled: F64, size: F64) -> Verdict {
  compare(Complex { re: 3.0 }, Integral { value: Complex { re: sampled }, size, trail: [] })
}

test "a difference is put down to rounding only when rounding could cause it" {
  expect verdict_on(3.0, 10.0).is_agreed
  expect verdict_on(3.5, 10.0) == Verdict { is_agreed: false, sentence: "They differ by 0.5." }
  expect not verdict_on(3.5, 1e20).is_agreed and verdict_on(3.5, 1e20).sentence.contains("rounding")
}

fn agree(exact: Complex, error: Complex) -> Bool {
  compare(exact, Integral { value: exact + error, size: 1.0, trail: [] }).is_agreed
}

test "up to a value of 1, the two methods agree just when they're within 10⁻⁷" {
  exact = each(Complex {}, Complex { re: 0.001 }, Complex { im: -1.0 })
  direction = each(Complex { re: 1.0 }, Complex { im: -1.0 }, Complex { re: -0.6, im: 0.8 })
  expect agree(exact, direction * 0.99e-7)
  expect not agree(exact, direction * 1.01e-7)
}

test "for a larger value, they agree just when they're within that share of it" {
  exact = Complex { re: -300.0, im: 400.0 }
  expect agree(exact, Complex { re: 4.99e-5 })
  expect not agree(exact, Complex { re: 5.01e-5 })
}
