import math { pi }

import ./helpers { circle, is_about, pole, zero }

const start = Scene { marks: [pole(0, 0, 0)], contour: circle(0, 0, 1) }

// Afterward the function is (z - 2) / z, so the value goes from 2πi to -4πi.
test "what changed while the value was withheld is logged when it comes back" {
  var sheet = Worksheet(start)
  sheet.show(Scene { ..start, contour: circle(1, 0, 1) })
  sheet.show(Scene { ..sheet.scene, marks: start.marks + [zero(0, 2, 0)] })
  expect sheet.reading.value() is none and sheet.log.jumps.is_empty()

  if each(false, true) { sheet.clear_log() }
  sheet.show(Scene { ..sheet.scene, contour: start.contour })
  expect sheet.log.jumps.map(jump => jump.causes) == [[:added(zero(0, 2, 0).name)]]
  expect is_about(sheet.log.jumps[0].change.rounded(), 0, -6.0 * pi)
}
