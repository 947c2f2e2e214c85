// The real axis, bent around the poles that are on it so as to leave each on its chosen side.
import math { pi }

import ./complex { Complex }
import ./grid { Point }
import ./line { Line }
import ./rational { Rational }

const edges_in_half_circle = 12

// A pole, which is to be above the path if its level is 1, and below it if that's -1. The path runs
// straight through one whose level is 0.
pub data Obstacle { at: Point, level: Int }

data Detour { middle: F64, radius: F64, level: Int }

pub fn obstacles(function: Rational, along: Line) -> List<Obstacle> {
  function.poles.map(pole => Obstacle { at: pole.at, level: along.level(function.marks, pole.at) })
}

// The corners of the path from `-end` to `end`. Those and `widest` are all in grid steps.
pub fn corners(poles: [Obstacle], widest: F64, end: F64) -> List<Complex> {
  var detours = List<Detour>(), places: List<F64> = [-end, end]
  for pole in poles {
    if pole.at.y != 0 or pole.level == 0 { continue }
    middle = F64(pole.at.x)
    radius = min(min(widest, end - middle.abs()), room_around(pole, poles) else widest)
    detours.push(Detour { middle, radius, level: pole.level })
    for step in 0..=edges_in_half_circle {
      places.push(middle + radius * (pi * F64(step) / F64(edges_in_half_circle)).cos())
    }
  }

  // Detours that overlap go the same way, and merge into one.
  places.sorted().map(x => Complex { re: x, im: bulge(detours, x, -1) - bulge(detours, x, 1) })
}

// A detour goes at most halfway to a pole that's on another side, so it passes over none.
fn room_around(pole: Obstacle, poles: [Obstacle]) -> F64? {
  others = poles.filter(other => other.level != pole.level)
  F64(try others.map(other => other.at.squared_distance(pole.at)).min()).sqrt() / 2.0
}

// How far from the axis the poles of one level push the path.
fn bulge(detours: [Detour], x: F64, level: Int) -> F64 {
  var squared = 0.0
  for detour in detours {
    if detour.level != level { continue }
    squared = max(squared, detour.radius.powi(2) - (x - detour.middle).powi(2))
  }

  squared.sqrt()
}
