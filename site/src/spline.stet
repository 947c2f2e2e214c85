// Draws a smooth closed curve through some handles. Handles that lie on a circle give that circle.
import ./complex { Complex }
import ./grid { Point }

const edge_length = 0.06
const most_edges_in_span = 64

pub data Handle { at: Point, is_corner: Bool = false } where at.is_on_board()

// The points of the curve from one handle up to the next, which is left out.
pub fn span(handles: [Handle], index: Size) -> List<Point> {
  next = (index + 1) % handles.size
  (from, to) = (Complex.at(handles[index].at), Complex.at(handles[next].at))
  chord = to - from
  (leaving, arriving) = (tangent(handles, index), tangent(handles, next))
  first = from + arm(leaving else mirrored(arriving, chord), chord)
  second = to - arm(arriving else mirrored(leaving, chord), chord)

  length = (first - from).abs() + (second - first).abs() + (to - second).abs()
  edges = (length / edge_length).ceil().to_int_clamped(1, most_edges_in_span)
  List.filled_by(edges, i => bezier(from, first, second, to, F64(i) / F64(edges)).nearest_point())
}

// The direction of the circle through a handle and its two neighbors. A corner has none.
fn tangent(handles: [Handle], index: Size) -> Complex? {
  if handles[index].is_corner { return none }
  here = Complex.at(handles[index].at)
  behind = here - Complex.at(handles[(index + handles.size - 1) % handles.size].at)
  ahead = Complex.at(handles[(index + 1) % handles.size].at) - here
  (behind.direction() * ahead.abs() + ahead.direction() * behind.abs()).direction()
}

// At a corner, a span mirrors its other end, which makes an arc. Between two corners it's straight.
fn mirrored(other_end: Complex?, chord: Complex) -> Complex {
  along = chord.direction()
  (other_end else along).conjugate() * along * along
}

// The offset of a Bézier control point, at the length that best fits a circular arc.
fn arm(direction: Complex, chord: Complex) -> Complex {
  cosine = max(direction.dot(chord.direction()), 0.0)
  direction * chord.abs() * 2.0 / (3.0 * (1.0 + cosine))
}

fn bezier(a: Complex, b: Complex, c: Complex, d: Complex, t: F64) -> Complex {
  s = 1.0 - t
  a * (s * s * s) + b * (3.0 * s * s * t) + c * (3.0 * s * t * t) + d * (t * t * t)
}
