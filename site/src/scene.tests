import ./helpers { circle, line_with, point, pole, zero }

const on_line = Scene {
  marks: [pole(0, 0, 1), pole(1, 2, 0), zero(0, 2, 2)],
  contour: circle(0, 0, 1),
  line: line_with([:plus, :minus]),
  is_on_line: true,
}

test "a pole takes its choice with it, and a zero takes none" {
  var changed = on_line
  changed.remove(:mark(zero(0, 2, 2).name))
  changed.remove(:mark(pole(1, 2, 0).name))
  expect changed.line == line_with([:plus])
}

test "the line and the closed path are reversed apart" {
  expect on_line.reversed() == Scene { ..on_line, line: on_line.line.reversed() }
  closed = Scene { ..on_line, is_on_line: false }
  expect closed.reversed() == Scene { ..closed, contour: closed.contour.reversed() }
}

test "a new mark keeps clear of the real line" { expect on_line.free_place() == point(0, -1) }
