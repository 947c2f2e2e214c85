import ./complex { Complex }
import ./helpers { Sample, is_about, marks_of, pole, zero }
import ./marks { Mark, factors }

fn first_residue(placed: [Mark]) -> Complex { residue_at(factors(placed), placed[0].at).rounded() }

test "residues that are worked out in textbooks" {
  expect is_about(first_residue([pole(0, 0, 0)]), 1, 0)
  expect is_about(first_residue([pole(0, 0, 0, order: 2)]), 0, 0)

  // These are 1 / (z² + 1) at i, and then its square and its cube.
  expect is_about(first_residue([pole(0, 0, 1), pole(1, 0, -1)]), 0, -0.5)
  expect is_about(first_residue([pole(0, 0, 1, order: 2), pole(1, 0, -1, order: 2)]), 0, -0.25)
  expect is_about(first_residue([pole(0, 0, 1, order: 3), pole(1, 0, -1, order: 3)]), 0, -0.1875)

  // The residue of z³ / (z - a)² is 3a².
  expect is_about(first_residue([pole(0, 1, 2, order: 2), zero(0, 0, 0, order: 3)]), -9, 12)
}

test "a cancelled pole has no residue, and a half-cancelled double pole is a simple one" {
  expect is_about(first_residue([pole(0, 1, 1), zero(0, 1, 1)]), 0, 0)
  expect is_about(first_residue([pole(0, 1, 1, order: 2), zero(0, 1, 1)]), 1, 0)
}

test "the residues of a quickly fading function add up to exactly zero" (samples: List<Sample>) {
  crowded = factors(marks_of(samples, 0.001))
  if crowded.values().sum() > -2 { return }
  var total = Fraction.zero()
  for place, _ in crowded { total = total.plus(residue_at(crowded, place)) }
  expect total.is_zero()
}
