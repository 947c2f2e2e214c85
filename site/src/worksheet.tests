import math { pi }

import ./helpers { circle, is_about, line_with, pole, zero }
import ./line { Arc, Line }
import ./wording

const start = Scene { marks: [pole(0, 0, 0)], contour: circle(0, 0, 1) }

// Afterward the function is (z - 2) / z, so the value goes from 2πi to -4πi.
test "what changed while the value was withheld is logged when it comes back" {
  var sheet = Worksheet(start)
  sheet.show(Scene { ..start, contour: circle(1, 0, 1) })
  sheet.show(Scene { ..sheet.scene, marks: start.marks + [zero(0, 2, 0)] })
  expect sheet.reading.value() is none and sheet.log.jumps.is_empty()

  if each(false, true) { sheet.clear_log() }
  sheet.show(Scene { ..sheet.scene, contour: start.contour })
  expect sheet.log.jumps.map(jump => jump.causes) == [[:added(zero(0, 2, 0).name)]]
  expect is_about(sheet.log.jumps[0].change.rounded(), 0, -6.0 * pi)
}

// The residues of A and B are 1/3 and -1/3.
const feynman = Scene {
  marks: [pole(0, 1.5, 0), pole(1, -1.5, 0)],
  contour: circle(1.5, 0, 1),
  line: line_with([:minus, :plus]),
  is_on_line: true,
}

fn entries(sheet: Worksheet) -> List<Text> {
  sheet.log.jumps.map(jump => "{wording.causes(jump)} {wording.effect(jump)}")
}

fn logged_along(lines: [Line]) -> List<Text> {
  var sheet = Worksheet(feynman)
  for along in lines { sheet.show(Scene { ..feynman, line: along }) }
  entries(sheet)
}

test "each pole that changes side gets its own share, whichever arc closes the line" {
  swapped = Line { ..line_with([:principal, :minus]), arc: Arc.all[each(0, 1)] }
  expect logged_along([feynman.line.with_other_arc(), swapped])
    == ["Pole A: below → on the path. Jumped by πi/3", "Pole B: above → below. Jumped by 2πi/3"]
}

test "reversing the line gets one entry, even if the value is 0, and negates later jumps" {
  retarded = line_with([:minus, :minus])
  expect logged_along([feynman.line.reversed(), retarded.reversed(), retarded]) == [
    "The line was reversed. Jumped by 4πi/3",
    "Pole B: above → below. Jumped by −2πi/3",
    "The line was reversed. No jump",
  ]
}

test "a reversal while the value was withheld is logged with whatever else changed" {
  expect logged_along([Line {}, Line {}.reversed(), line_with([:plus, :plus]).reversed()])
    == ["The line was reversed. Pole A: below → above. Jumped by 2πi/3"]
}

test "a pole that moves is logged only when it changes side" {
  var sheet = Worksheet(feynman)
  for y in [-1.0, 0.0, 0.05, 3.0] {
    sheet.show(Scene { ..feynman, marks: [pole(0, 1.5, y), pole(1, -1.5, 0)] })
  }

  expect entries(sheet) == ["Pole A: below → above. Jumped by 2πi/3"]
}

test "the log starts afresh when the switch changes, even if the value is then withheld" {
  var sheet = Worksheet(feynman)
  sheet.show(Scene { ..feynman, line: feynman.line.reversed() })
  expect sheet.log.count == 1
  sheet.show(Scene { ..feynman, contour: circle(0.5, 0, 1), is_on_line: false })
  expect sheet.reading.value() is none and sheet.log.count == 0
  sheet.show(Scene { ..feynman, is_on_line: false })
  expect sheet.reading.value() is not none and sheet.log.count == 0
}
