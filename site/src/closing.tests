import random

import ./helpers { is_about, line_with, pole, some_line_scene, zero }
import ./line { Choice }
import ./notation

fn amounts(placed: [Mark], along: Line) -> List<Text> {
  found = read_line(Rational(placed), along)
  (some(closing), some(value)) = (found.closing, found.value()) else return []
  [closing.whole_loop, closing.arc, value].map(notation.briefly)
}

test "the arc adds nothing to 1 / (z² + 1), and half a turn to 1 / (z - i)" {
  (above, below) = (Line {}, Line { arc: :below })
  pair = [pole(0, 0, 1), pole(1, 0, -1)]
  expect amounts(pair, above) == ["π", "0", "π"] and amounts(pair, below) == ["π", "0", "π"]
  expect amounts(pair[..1], above) == ["2πi", "πi", "πi"]
  expect amounts(pair[..1], below) == ["0", "−πi", "πi"]
  expect amounts(pair[..1], below.reversed()) == ["0", "πi", "−πi"]
}

test "a principal value adds half of what the pole would add inside" {
  function = Rational([pole(0, 0, 0), pole(1, 0, 1)])
  above = line_with([:principal])
  adds = [above, above.with_other_arc()].map(
    along => read_line(function, along).terms.filter_map(term => term.adds()).map(notation.briefly)
  )
  expect adds == [["−π", "2π"], ["π", "0"]]
}

// G is cancelled, and H is cancelled down to a simple pole.
test "every reason for withholding the value is given" {
  poles = [
    pole(0, -3, 0), pole(1, -2, 0), pole(2, -2, 0), pole(3, -1, 0, order: 2), pole(4, 0, -0.099),
    pole(6, 2, 0), pole(7, 3, 0, order: 2),
  ]
  zeros = [
    zero(0, 2, 0),
    zero(1, 3, 0),
    zero(2, 1, 1, order: 3),
    zero(3, 1, 2, order: 3),
    zero(4, 1, 2),
  ]
  along = line_with([:unset, :plus, :principal, :principal, :minus, :unset, :unset, :principal])
  expect read_line(Rational(poles[..] + zeros), along).outcome == :withheld(Reasons {
    too_close: ["A", "E"],
    pinched: ["B+C"],
    no_principal_value: ["D"],
    fails_to_fall_off: true,
  })
}

test "a constant doesn't fall off" {
  expect read_line(Rational([]), Line {}).outcome == :withheld(Reasons { fails_to_fall_off: true })
}

test "both arcs give exactly the same line, and reversing negates it" (seed: Size) {
  var dice = random.new(seed)
  (placed, along) = some_line_scene(edit dice)
  function = Rational(placed)
  (here, back) = (read_line(function, along), read_line(function, along.reversed()))
  other = read_line(function, along.with_other_arc())
  if (here.value(), other.value(), back.value()) is (some(value), some(same), some(opposite)) {
    expect value.minus(same).times_pi.is_zero() and value.rounded() == same.rounded()
    expect value.times_pi.plus(opposite.times_pi).is_zero()
  } else {
    expect here.outcome == other.outcome and here.outcome == back.outcome
  }
}

test "sampling along the line gives the loop minus the arc" (seed: Size) {
  var dice = random.new(seed)
  (placed, along) = some_line_scene(edit dice)
  :found(by_residues, by_sampling) = read_line(Rational(placed), along).outcome else return
  expect (by_residues.rounded() - by_sampling.value).abs() <= by_sampling.uncertainty()
}
