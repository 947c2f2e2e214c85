import math { pi }

import ./contour { Contour }
import ./experiments { starting_scene }
import ./helpers { Outline, Sample, circle, contour_of, is_about, marks_of, pole, zero }
import ./reading { Reading }

const pair: List<Mark> = [pole(0, 0, 1), pole(1, 0, -1)]

fn snapshot(placed: [Mark], curve: Contour) -> Snapshot? {
  (function, path) = (Rational(placed), curve.path())
  Snapshot(function, :closed(path), try Reading(function, path).value())
}

fn log_of(scenes: [(List<Mark>, Contour)]) -> JumpLog {
  var log = JumpLog()
  for (placed, curve) in scenes { log.record(snapshot(placed, curve) else panic("too close")) }
  log
}

fn wound(name: Str, from: Int, to: Int) -> Cause { :crossed(name, :winding(from), :winding(to)) }

test "one step that passes two poles blames each for its own share" {
  jumps = log_of([(pair, circle(0, 1, 1)), (pair, circle(0, -1, 1))]).jumps
  expect jumps.map(jump => jump.causes) == [[wound("A", 1, 0)], [wound("B", 0, 1)]]
  expect jumps.all(jump => is_about(jump.change.rounded(), -pi, 0))
}

test "a pole that moves is logged only when it crosses the path" {
  ring = circle(0, 0, 1)
  jumps =
    log_of([([pole(0, 0, 0)], ring), ([pole(0, 0.5, 0)], ring), ([pole(0, 2, 0)], ring)]).jumps
  expect jumps.map(jump => jump.causes) == [[wound("A", 1, 0)]]
  expect is_about(jumps[0].change.rounded(), 0, -2.0 * pi)
}

test "a pole that hops between the lobes of a figure of eight is logged" {
  eight = starting_scene(:eight).contour
  jumps = log_of([([pole(0, -1.5, 0)], eight), ([pole(0, 1.5, 0)], eight)]).jumps
  expect jumps.map(jump => jump.causes) == [[wound("A", -1, 1)]]
  expect is_about(jumps[0].change.rounded(), 0, 4.0 * pi)
}

test "each change to the function is named" {
  (a, ring) = (pole(0, 0, 0), circle(0, 0, 1))
  functions: List<List<Mark>> = [[], [a], [a, zero(0, 0, 0)], [a], [Mark { ..a, order: 2 }]]
  expect log_of(functions.map(placed => (placed, ring))).jumps.map(jump => jump.causes) == [
    [:added(a.name)],
    [:cancelled(a.name), :added(zero(0, 0, 0).name)],
    [:removed(zero(0, 0, 0).name), :uncovered(a.name)],
    [:reordered(a.name, 2)],
  ]
}

test "passing a cancelled pole is no jump" {
  cancelled: List<Mark> = [pole(0, 0, 0), zero(0, 0, 0)]
  expect log_of([(cancelled, circle(0, 0, 1)), (cancelled, circle(2, 0, 1))]).count == 0
}

test "a change to the function that leaves the value alone is logged only if a pole crossed" {
  (ring, double) = (circle(0, 0, 1), pole(0, 2, 0, order: 2))
  functions: List<List<Mark>> = [[], [double], [pole(0, 0, 0, order: 2)], []]
  jumps = log_of(functions.map(placed => (placed, ring))).jumps
  expect jumps.map(jump => jump.causes) == [[wound("A", 0, 1)]]
  expect jumps[0].change.times_pi.is_zero()
}

test "a long log forgets its oldest jumps, and goes on counting" {
  log = log_of(List.filled_by(104, i => (pair, circle(F64(i % 2) * 2.0, 1, 0.5))))
  expect log.count == 103 and log.jumps.size == 100
  expect log.jumps[99].causes == [wound("A", 1, 0)]
}

test "the jumps add up to exactly the change in value" (
  samples: List<Sample>,
  first: Outline,
  second: Outline,
) {
  placed = marks_of(samples, 0.7)
  before = snapshot(placed, contour_of(first)) else return
  after = snapshot(placed, contour_of(second)) else return
  var unexplained = after.value.minus(before.value)
  for jump in jumps_between(before, after) { unexplained = unexplained.minus(jump.change) }
  expect unexplained.times_pi.is_zero()
}
