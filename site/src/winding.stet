// A path is a list of points, joined by straight edges, with the last joined back to the first.
import ./grid { Point, side }

part proofs/winding

// Says how an edge crosses the ray that runs to the right from `center`: 1 for upward, -1 for
// downward and 0 for not at all. A point level with the ray counts as below it, so a path that only
// touches the ray is never counted twice.
fn crossing(from: Point, to: Point, center: Point) -> Int {
  claim -1 <= result <= 1

  if from.y <= center.y < to.y and side(from, to, center) > 0 { return 1 }
  if to.y <= center.y < from.y and side(from, to, center) < 0 { return -1 }
  0
}

// The crossings of every edge but the one that closes the path.
spec fn open_crossings(path: [Point], center: Point) -> Int {
  if path.size < 2 { return 0 }
  last = path.size - 1
  open_crossings(path[..last], center) + crossing(path[last - 1], path[last], center)
}

pub spec fn turns(path: [Point], center: Point) -> Int {
  if path.is_empty() { return 0 }
  open_crossings(path, center) + crossing(path[path.size - 1], path[0], center)
}

// Counts how often the path goes counterclockwise around `center`.
pub fn winding_number(path: [Point], center: Point) -> Int {
  claim result == turns(path, center)

  if path.is_empty() { return 0 }
  var count = 0
  for i in 1..path.size {
    invariant count == open_crossings(path[..i], center)

    count += crossing(path[i - 1], path[i], center)
  }

  count + crossing(path[path.size - 1], path[0], center)
}

pub proof fn reversing_negates(path: [Point], center: Point) {
  claim turns(path.reversed(), center) == -turns(path, center)

  open_crossings_reversed(path, center)
}

// The next three say that this count is the winding number, without mentioning rays. It's right for
// a triangle, and any other path is a fan of triangles whose counts add up.
pub proof fn a_triangle_winds_once_inside(a: Point, b: Point, c: Point, center: Point) {
  require side(a, b, center) > 0 and side(b, c, center) > 0 and side(c, a, center) > 0
  claim turns([a, b, c], center) == 1
}

pub proof fn a_triangle_never_winds_outside(a: Point, b: Point, c: Point, center: Point) {
  require side(a, b, center) > 0 or side(b, c, center) > 0 or side(c, a, center) > 0
  require side(a, b, center) < 0 or side(b, c, center) < 0 or side(c, a, center) < 0
  claim turns([a, b, c], center) == 0
}

pub proof fn each_point_adds_a_triangle(path: [Point], next: Point, center: Point) {
  require not path.is_empty()
  claim turns(path + [next], center)
    == turns(path, center) + turns([path[0], path[path.size - 1], next], center)
}
