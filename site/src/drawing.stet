// Converts between the plane and its picture, whose y points down.
import ./complex { Complex }
import ./contour { Contour }
import ./grid { Point, in_units, nearest_coordinate }
import ./spline { span }

// The picture has the origin in its middle.
pub const width = 800.0
pub const height = 600.0
pub const unit = 100.0

// Scaling first leaves just one rounding, so 7 steps print as 0.7 and not 0.7000000000000001.
pub fn length(steps: Int) -> F64 { in_units(F64(steps) * unit) }
pub fn x(point: Point) -> F64 { length(point.x) }
pub fn y(point: Point) -> F64 { length(-point.y) }

// These two are for an event on the picture, which may be shown at any size.
pub fn point_under(event: PointerEvent) -> Point {
  re = (event.x / event.width - 0.5) * width / unit
  im = (0.5 - event.y / event.height) * height / unit
  Complex { re, im }.nearest_point()
}

pub fn steps_across(pixels: F64, event: PointerEvent) -> Int {
  nearest_coordinate(pixels / event.width * width / unit)
}

// The `points` of an SVG polygon.
pub fn points(path: [Point]) -> Text { path.map(point => "{x(point)},{y(point)}").join(" ") }

pub data Arrow { at: Point, degrees: F64 }

// A span with fewer edges than this is hidden by its handles.
const fewest_edges_for_arrow = 4

// Arrowheads that show the path's direction, midway between its handles.
pub fn arrows(curve: Contour) -> List<Arrow> {
  var found = List<Arrow>()
  for index in 0..curve.handles.size {
    stretch = span(curve.handles, index)
    if stretch.size < fewest_edges_for_arrow { continue }
    middle = stretch.size / 2

    // These two mirror each other about the span's halfway point, whether it has an odd or an even
    // number of edges. So the chord between them runs the way that the curve does there.
    ahead = middle + 1
    behind = stretch.size - ahead
    forward = Complex.at(stretch[ahead]) - Complex.at(stretch[behind])
    heading = if curve.is_reversed { -forward } else { forward }
    found.push(Arrow { at: stretch[middle], degrees: -heading.angle().to_degrees().round() })
  }

  found
}
