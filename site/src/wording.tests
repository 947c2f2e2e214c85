test "a list of poles reads as a sentence" {
  expect poles(["A"]) == "pole A"
  expect poles(["A", "B", "D"]) == "poles A, B and D"
}

fn verdict_on(sampled: F64, size: F64) -> Verdict {
  compare(Complex { re: 3.0 }, Integral { value: Complex { re: sampled }, size, trail: [] })
}

test "a difference is put down to rounding only when rounding could cause it" {
  expect verdict_on(3.0, 10.0).is_agreed
  expect verdict_on(3.5, 10.0) == Verdict { is_agreed: false, sentence: "They differ by 0.5." }
  expect not verdict_on(3.5, 1e20).is_agreed and verdict_on(3.5, 1e20).sentence.contains("rounding")
}
