// The real line and its arc, as they're drawn.
import math { pi }

import ./complex { Complex }
import ./detours { SidedPole }
import ./drawing { Arrow }
import ./grid { FinePoint, Point }
import ./line { Line }

// These are in grid steps. The arc reaches past the board, and stays just inside the picture.
const half_width = 3970.0
const height = 2970.0
const widest_detour = 200.0

const edges_in_arc = 96

// The line runs left to right, and the arc comes back.
pub data Figure { line: List<Point>, arc: List<Point>, arrows: List<Arrow> }

pub fn Figure.new(poles: [SidedPole], along: Line) -> Figure {
  power = roundness(poles.filter(pole => pole.at.y * along.arc.turn > 0))
  arc = List.filled_by(edges_in_arc + 1, i => {
    angle = pi * F64(i) / F64(edges_in_arc)
    across = if angle < pi / 2.0 { half_width } else { -half_width }
    up = height * F64(along.arc.turn)
    nearest(FinePoint { x: across * angle.cos().abs().pow(power), y: up * sine(i).pow(power) })
  })

  var arrows = List<Arrow>()
  for x in [-2500, -500, 500, 2500] {
    at = Point { x, y: 0 }
    if poles.any(pole => pole.at.is_within(350, at)) { continue }
    arrows.push(Arrow { at, degrees: if along.is_reversed { 180.0 } else { 0.0 } })
  }

  for i in [edges_in_arc / 4, 3 * edges_in_arc / 4] {
    heading = (Complex.at(arc[i + 1]) - Complex.at(arc[i - 1])) * F64(along.direction())
    arrows.push(Arrow { at: arc[i], degrees: -heading.angle().to_degrees().round() })
  }

  Figure { line: detours.corners(poles, widest_detour, half_width).map(nearest), arc, arrows }
}

// This is exactly 0 at both ends, so that the arc meets the line.
fn sine(i: Int) -> F64 {
  (pi * F64(min(i, edges_in_arc - i)) / F64(edges_in_arc)).sin()
}

fn nearest(place: FinePoint) -> Point { Complex.at_fine(place).nearest_point() }

// The arc stands for one at infinity, so it has to be seen to hold every pole on its side. It's an
// ellipse at 1, and swells into the picture's corners as this falls.
fn roundness(poles: [SidedPole]) -> F64 {
  var power = 1.0
  while poles.any(pole => reach(pole.at, power) > 0.9) { power *= 0.98 }
  power
}

// This is under 1 for a place that's inside the arc.
fn reach(at: Point, power: F64) -> F64 {
  (F64(at.x.abs()) / half_width).pow(2.0 / power) + (F64(at.y.abs()) / height).pow(2.0 / power)
}
