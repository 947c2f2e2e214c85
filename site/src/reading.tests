import random

import ./helpers { Outline, Sample, circle, contour_of, is_about, marks_of, pole, some_scene, zero }
import ./marks { Mark }

fn read_on(placed: [Mark], curve: Contour) -> Reading { Reading(Rational(placed), curve.path()) }

fn value_on(placed: [Mark], curve: Contour) -> Complex {
  (read_on(placed, curve).value() else panic("the value was withheld")).rounded()
}

test "1 / (z² + 1) gives π around i, -π around -i, and nothing around both" {
  placed = [pole(0, 0, 1), pole(1, 0, -1)]
  expect is_about(value_on(placed, circle(0, 1, 1)), pi, 0)
  expect is_about(value_on(placed, circle(0, 1, 1).reversed()), -pi, 0)
  expect is_about(value_on(placed, circle(0, -1, 1)), -pi, 0)
  expect value_on(placed, circle(0, 0, 2)) == Complex {}
}

test "every pole that's too close is named, but not a zero or a cancelled pole" {
  placed = [
    pole(0, 1, 0), pole(1, 0, 0), pole(2, 0, 1.05), pole(3, -1, 0), zero(0, -1, 0), zero(1, 0, -1),
  ]
  reading = read_on(placed, circle(0, 0, 1))
  expect reading.outcome == :withheld(Reasons { too_close: ["A", "C"] })
  expect reading.terms.map(term => term.winding) == [:too_close, :whole(1), :too_close]
}

test "the residue theorem holds" (samples: List<Sample>, outline: Outline, is_crowded: Bool) {
  reading = read_on(marks_of(samples, if is_crowded { 0.001 } else { 0.7 }), contour_of(outline))
  :found(by_residues, by_sampling) = reading.outcome else return
  expect (by_residues.rounded() - by_sampling.value).abs() <= by_sampling.uncertainty()
}

test "the residue theorem holds with as many marks as the board takes" (seed: Size) {
  var dice = random.new(seed)
  drawn = some_scene(edit dice)
  :found(by_residues, by_sampling) = read_on(drawn.marks, drawn.contour).outcome else return
  expect (by_residues.rounded() - by_sampling.value).abs() <= by_sampling.uncertainty()
}

test "reversing the contour negates each winding number" (samples: List<Sample>, outline: Outline) {
  (placed, curve) = (marks_of(samples, 0.7), contour_of(outline))
  expect read_on(placed, curve.reversed()).terms.map(term => term.winding)
    == read_on(placed, curve).terms
      .map(term => if term.winding is :whole(count) { Winding.whole(-count) } else { term.winding })
}

test "reversing the contour negates both values" (samples: List<Sample>, outline: Outline) {
  (placed, curve) = (marks_of(samples, 0.7), contour_of(outline))
  match (read_on(placed, curve).outcome, read_on(placed, curve.reversed()).outcome) {
    (:found(there, sampled_there), :found(back, sampled_back)) => {
      expect there.times_pi.plus(back.times_pi).is_zero()
      expect (sampled_there.value + sampled_back.value).abs() <= sampled_there.uncertainty()
    }
    (there, back) => expect there == back
  }
}

test "the largest residues that the board allows can still be shown" {
  poles =
    List.filled_by(8, i => pole(i, 3.9 - F64(i % 3) * 0.001, 2.9 - F64(i / 3) * 0.001, order: 3))
  zeros = List.filled_by(8, i => zero(i, -3.9, -2.9, order: 3))
  expect Rational(poles + zeros).poles.all(found => found.residue.rounded().abs().is_finite())
}
