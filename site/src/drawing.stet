// Converts between the plane and its picture, whose y points down.
import ./complex { Complex }
import ./grid { Point, steps_per_unit }

// The picture has the origin in its middle.
pub const width = 800.0
pub const height = 600.0
pub const unit = 100.0

pub fn length(steps: Int) -> F64 { F64(steps) * unit / F64(steps_per_unit) }
pub fn x(point: Point) -> F64 { length(point.x) }
pub fn y(point: Point) -> F64 { length(-point.y) }

// These two are for an event on the picture, which may be shown at any size.
pub fn point_under(event: PointerEvent) -> Point {
  re = (event.x / event.width - 0.5) * width / unit
  im = (0.5 - event.y / event.height) * height / unit
  Complex { re, im }.nearest_point()
}

pub fn steps_across(pixels: F64, event: PointerEvent) -> Int {
  Complex { re: pixels / event.width * width / unit }.nearest_point().x
}

// The `points` of an SVG polygon.
pub fn points(path: [Point]) -> Text { path.map(point => "{x(point)},{y(point)}").join(" ") }

pub data Arrow { at: Point, degrees: F64 }

const arrow_spacing = 1.5

// Arrowheads that show the path's direction, evenly spaced along it.
pub fn arrows(path: [Point]) -> List<Arrow> {
  edges =
    List.filled_by(path.size, i => Complex.at(path[(i + 1) % path.size]) - Complex.at(path[i]))
  total = edges.sum(edge => edge.abs())
  spacing = total / max((total / arrow_spacing).round(), 2.0)
  var found = List<Arrow>(), walked = 0.0
  for i, edge in edges {
    walked += edge.abs()
    if walked > (F64(found.size) + 0.5) * spacing {
      found.push(Arrow { at: path[i], degrees: -edge.angle().to_degrees().round() })
    }
  }

  found
}
