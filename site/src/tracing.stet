// Proposes handles for a stroke. It works in floats, so sketch.stet checks what it proposes.
import ./clearance { edge_grazes }
import ./complex { Complex }
import ./contour { Contour, Handles, fewest_handles, most_handles }
import ./grid { Point, nearest_on_board }
import ./spline { Handle, span }
import ./winding { winding_number }

// These are lengths in the plane. A move of no more than a tremor is only the hand shaking.
const tremor = 0.04
const shortest_stroke = 0.8
const least_spacing = 0.25
const most_spacing = 1.2

// This is one grid step. Rounding can leave a straight line's points almost that far off it.
const grid_rounding = 0.001

// A stroke whose ends are further apart than this was left open, and gets a corner at each.
const widest_smooth_gap = 0.5

// A stretch that's this much longer than its chord has bent by about a fifth of a turn.
const bent_ratio = 1.07

pub type Guide {
  // A stroke's loop without its tremors, and pressed onto the board. Like any path, it closes from
  // its last point to its first.
  pub readonly points: List<Point>,

  // The closest smooth fit to those points, which takes no notice of the poles.
  pub readonly smoothed: Contour,
}

// A handle that's at one of the guide's points.
data Knot { index: Int, is_corner: Bool = false }

// Returns none if the stroke is too short to be a loop, or too slight for the fewest handles.
pub fn Guide.new(stroke: [Point]) -> Guide? {
  var steady: List<Point> = [try stroke.first()]
  for at in stroke {
    if distance(steady[steady.size - 1], at) > tremor { steady.push(at) }
  }

  var points = List<Point>()
  for i, from in steady {
    points.append(pressed_onto_board(from, steady[(i + 1) % steady.size]))
  }

  if length_of(points) < shortest_stroke { return none }
  knots = spaced_out(points, most_handles)
  if knots.size < fewest_handles { return none }
  Guide { points, smoothed: Contour { handles: handles_at(points, knots) } }
}

// An edge's start, and then the nearest places on the board to whatever part of it is outside.
fn pressed_onto_board(from: Point, to: Point) -> List<Point> {
  var points: List<Point> = [nearest_on_board(from.x, from.y)]
  (start, along) = (Complex.at(from), Complex.at(to) - Complex.at(from))
  steps = (along.abs() / tremor).ceil().to_int_clamped()
  for step in 1..steps {
    at = (start + along * (F64(step) / F64(steps))).nearest_point()
    if not at.is_on_board() { points.push(nearest_on_board(at.x, at.y)) }
  }

  points
}

// Smooths the stroke with up to `budget` handles, and then adds handles and corners wherever that
// passes a pole differently. Returns none if it takes too few handles, or too many.
pub fn Guide.traced(self, budget: Int, poles: [Point]) -> Contour? {
  var knots = spaced_out(@points, budget)
  loop {
    handles = try Handles.of(handles_at(@points, knots))
    astray = @first_span_astray(knots, handles, poles) else return Contour { handles }
    knots = try @mended(knots, astray)
  }
}

fn handles_at(points: [Point], knots: [Knot]) -> List<Handle> {
  knots.map(knot => Handle { at: points[knot.index], is_corner: knot.is_corner })
}

// Picks up to `budget` knots, which are as close as that allows only where the stroke bends
// sharply.
fn spaced_out(stroke: [Point], budget: Int) -> List<Knot> {
  spacing = max(least_spacing, length_of(stroke) / F64(budget - 1))
  var knots: List<Knot> = [Knot { index: 0 }]
  var walked = 0.0
  for i in 1..stroke.size {
    walked += distance(stroke[i - 1], stroke[i])
    is_bent = walked > bent_ratio * distance(stroke[knots[knots.size - 1].index], stroke[i])
    if walked >= spacing and (is_bent or walked >= most_spacing) {
      knots.push(Knot { index: i })
      walked = 0.0
    }
  }

  // The loop closes from where the stroke ended.
  if walked >= spacing / 2.0 { knots.push(Knot { index: stroke.size - 1 }) }

  if distance(stroke[0], stroke[stroke.size - 1]) > widest_smooth_gap {
    for end in [0, knots.size - 1] { knots[end].is_corner = true }
  } else if distance(stroke[0], stroke[knots[knots.size - 1].index]) < spacing / 2.0 {
    // A last handle that's right beside the first would put a kink where the loop closes.
    _ = knots.pop()
  }

  knots
}

// The guide's points from one knot to the next, with both of those. The first knot is at its start.
fn Guide.stretch(self, knots: [Knot], after: Size) -> List<Point> {
  start = knots[after].index
  if knots.get(after + 1) is some(next) { return @points[start..=next.index] }
  @points[start..] + [@points[0]]
}

// A span is astray if it's too close to a pole, or if there's one between it and its stretch.
fn Guide.first_span_astray(self, knots: [Knot], handles: [Handle], poles: [Point]) -> Size? {
  for after in 0..knots.size {
    stretch = @stretch(knots, after)
    curve = span(handles, after) + [stretch[stretch.size - 1]]
    for pole in poles {
      if winding_number(curve, pole) != winding_number(stretch, pole) { return after }
      for i in 1..curve.size {
        if edge_grazes(curve[i - 1], curve[i], pole) { return after }
      }
    }
  }

  none
}

// Brings one span nearer to its stretch. A bent stretch gets a knot where it's furthest from its
// chord, if there's room for one. Otherwise it gets a corner at each end, which makes the span its
// chord. Returns none if there's no more to be done.
fn Guide.mended(self, take knots: List<Knot>, after: Size) -> List<Knot>? {
  (stretch, next) = (@stretch(knots, after), (after + 1) % knots.size)
  gaps = stretch.map(at => distance_to_edge(stretch[0], stretch[stretch.size - 1], at))
  widest = try gaps.max()
  is_between_corners = knots[after].is_corner and knots[next].is_corner

  // Between two corners the span is the chord, so only another corner can bring it any nearer, and
  // even a slight bend is worth one.
  is_bent = widest > if is_between_corners { grid_rounding } else { tremor }
  if is_bent and knots.size < most_handles {
    index = knots[after].index + try gaps.find(widest)
    knots.insert(after + 1, Knot { index, is_corner: is_between_corners })
    return knots
  }

  if is_between_corners { return none }
  for end in [after, next] { knots[end].is_corner = true }
  knots
}

fn distance(from: Point, to: Point) -> F64 { (Complex.at(to) - Complex.at(from)).abs() }

fn length_of(stroke: [Point]) -> F64 {
  var length = 0.0
  for i in 1..stroke.size { length += distance(stroke[i - 1], stroke[i]) }
  length
}

fn distance_to_edge(from: Point, to: Point, point: Point) -> F64 {
  (along, offset) = (Complex.at(to) - Complex.at(from), Complex.at(point) - Complex.at(from))
  (offset - along.direction() * offset.dot(along.direction()).clamp(0.0, along.abs())).abs()
}
