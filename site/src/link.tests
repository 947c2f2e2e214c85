import random

import ./helpers { Outline, Sample, contour_of, marks_of, some_line_scene }

test "a scene comes back from its link" (
  samples: List<Sample>,
  outline: Outline,
  experiment: Experiment,
  is_reversed: Bool,
) {
  shown = Scene {
    experiment,
    marks: marks_of(samples, 0.707),
    contour: Contour { ..contour_of(outline), is_reversed },
  }

  expect decode(encode(shown)) == shown
}

test "so do the switch, the arc, the line's direction and the choices" (
  seed: Size,
  outline: Outline,
  is_on_line: Bool,
) {
  var dice = random.new(seed)
  (placed, along) = some_line_scene(edit dice)
  shown = Scene { marks: placed, contour: contour_of(outline), line: along, is_on_line }
  expect decode(encode(shown)) == shown
}

const triangle = "s.900.0_c.0.900_s.-900.0_twice"

test "a link can't make a scene that the page couldn't" {
  expect decode("p.7.3900.0.3_{triangle}") is not none
  wrong = each("p.8.0.0.1", "p.0.0.0.4", "z.0.3901.0.1", "p.0.0.0.1_p.0.5.5.1", "s.0.99999", "x")
  expect decode("{wrong}_{triangle}") is none
  expect decode("s.0.0_s.9.9_twice") is none
}

test "a link that's been cut short is refused" {
  whole = "p.0.0.0.1_s.0.-900_{triangle}"
  expect decode(whole.first_bytes(each(0..whole.size))) is none
}

test "an old link opens with the switch off, the arc above and no choices" {
  old_link = "p.0.0.0.1_s.900.0_c.0.900_s.-900.0_r_feynman"
  linked = decode(old_link) else panic("it didn't open")
  expect not linked.is_on_line and linked.line == Line {} and encode(linked) == old_link
}

test "only a pole has a choice, and a link to the line can't be cut short either" {
  wrong = each("z.0.0.0.1.plus", "p.0.0.0.1.up", "p.0.0.0.1.", "p.0.0.0.1.plus.plus", "line.1")
  expect decode("{wrong}_{triangle}") is none
  whole = "p.0.0.0.1.plus_s.900.0_c.0.900_s.-900.0_line_below_leftward_twice"
  expect decode(whole) is not none
  for size in 0..whole.size { expect decode(whole.first_bytes(size)) is none }
}
