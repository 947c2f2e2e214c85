// The sentences that the page builds from its results.
import ./complex { Complex }
import ./notation
import ./quadrature { Integral }

// The two methods agree if they're within this, or within this share of a value that's over 1.
const agreement = 1e-7

pub fn poles(names: [Text]) -> Text {
  if names.size <= 1 { return "pole {names.join("")}" }
  "poles {names[..names.size - 1].join(", ")} and {names[names.size - 1]}"
}

pub data Verdict { is_agreed: Bool, sentence: Text }

pub fn compare(by_residues: Complex, by_sampling: Integral) -> Verdict {
  gap = (by_residues - by_sampling.value).abs()
  is_agreed = gap <= agreement * max(by_residues.abs(), 1.0)
  size = notation.real(gap, 2)
  sentence = if is_agreed {
    "They agree. The difference is {size}."
  } else if gap <= by_sampling.uncertainty() {
    "They differ by {size}, because f is so large on this path that rounding spoils the sampling."
  } else {
    "They differ by {size}."
  }

  Verdict { is_agreed, sentence }
}
