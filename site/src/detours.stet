// The real axis, bent around the poles that are on it so as to leave each on its chosen side.
import math { pi }

import ./grid { FinePoint, Point }
import ./line { Line, Side }
import ./rational { Rational }

const edges_in_half_circle = 12

// A pole, and the side of the path that it's to be left on. It has none if it's too close or
// pinches the path. There's then no value, but the line is still drawn.
pub data SidedPole { at: Point, side: Side? }

// It leaves its pole on this side, and so bulges toward the other.
data Detour { middle: F64, radius: F64, side: Side }

pub fn sided_poles(function: Rational, along: Line) -> List<SidedPole> {
  function.poles.map(pole => SidedPole { at: pole.at, side: along.side(function.marks, pole.at) })
}

// The corners of the path from `-end` to `end`. That and `widest` are in grid steps.
pub fn corners(poles: [SidedPole], widest: F64, end: F64) -> List<FinePoint> {
  var detours = List<Detour>(), places: List<F64> = [-end, end]
  for pole in poles {
    side = pole.side else continue
    if pole.at.y != 0 or side == :on_path { continue }
    middle = F64(pole.at.x)
    radius = min(min(widest, end - middle.abs()), room_around(pole, poles) else widest)
    detours.push(Detour { middle, radius, side })
    for step in 0..=edges_in_half_circle {
      places.push(middle + radius * (pi * F64(step) / F64(edges_in_half_circle)).cos())
    }
  }

  // Detours that overlap go the same way, and merge into one.
  places.sorted()
    .map(x => FinePoint { x, y: bulge(detours, x, :below) - bulge(detours, x, :above) })
}

// A detour goes at most halfway to a pole that's on another side, so it passes over none.
fn room_around(pole: SidedPole, poles: [SidedPole]) -> F64? {
  others = poles.filter(other => other.side != pole.side)
  F64(try others.map(other => other.at.squared_distance(pole.at)).min()).sqrt() / 2.0
}

// How far from the axis the poles of one side push the path.
fn bulge(detours: [Detour], x: F64, side: Side) -> F64 {
  var squared = 0.0
  for detour in detours {
    if detour.side != side { continue }
    squared = max(squared, detour.radius.powi(2) - (x - detour.middle).powi(2))
  }

  squared.sqrt()
}
