// Decides, exactly, whether a path passes too close to a pole.
import ./grid { Point, side }

part proofs/clearance

// A path is too close when it comes within this many grid steps, which is 0.1.
pub const radius = 100

// A share of the way along an edge, which can be any fraction from 0 to 1.
pub spec data Share { part: Int, whole: Int }

// The squared distance from `pole` to the spot that's `share` of the way along an edge. It's
// multiplied by the square of `share.whole`, which keeps it a whole number.
pub spec fn squared_gap(from: Point, to: Point, share: Share, pole: Point) -> Int {
  x = (from.x - pole.x) * share.whole + (to.x - from.x) * share.part
  y = (from.y - pole.y) * share.whole + (to.y - from.y) * share.part
  x * x + y * y
}

pub spec fn is_close_at(from: Point, to: Point, share: Share, pole: Point) -> Bool {
  0 <= share.part <= share.whole
    and squared_gap(from, to, share, pole) < radius * radius * share.whole * share.whole
}

// How far `pole` lies along the edge, where its start is 0 and its end is its squared length.
fn progress(from: Point, to: Point, pole: Point) -> Int {
  (pole.x - from.x) * (to.x - from.x) + (pole.y - from.y) * (to.y - from.y)
}

pub fn edge_comes_nearer(distance: Int, from: Point, to: Point, pole: Point) -> Bool {
  along = progress(from, to, pole)
  squared_length = from.squared_distance(to)
  if along <= 0 { return from.squared_distance(pole) < distance * distance }
  if along >= squared_length { return to.squared_distance(pole) < distance * distance }
  across = side(from, to, pole)
  across * across < distance * distance * squared_length
}

pub fn edge_grazes(from: Point, to: Point, pole: Point) -> Bool {
  edge_comes_nearer(radius, from, to, pole)
}

pub fn grazes(path: [Point], pole: Point) -> Bool {
  claim result == any i in 0..path.size { edge_grazes(path[i], path[(i + 1) % path.size], pole) }

  for i, from in path {
    if edge_grazes(from, path[(i + 1) % path.size], pole) { return true }
  }

  false
}

// An edge can't slip past a pole between its two ends.
pub proof fn no_close_spot_is_missed(from: Point, to: Point, share: Share, pole: Point) {
  require is_close_at(from, to, share, pole)
  claim edge_grazes(from, to, pole)

  nearest_spot_is_nearest(from, to, share, pole)
}

// Nor is an edge blamed unless some spot on it really is too close.
pub proof fn no_false_alarm(from: Point, to: Point, pole: Point) {
  require edge_grazes(from, to, pole)
  claim is_close_at(from, to, nearest_share(from, to, pole), pole)

  if 0 < progress(from, to, pole) < from.squared_distance(to) {
    foot_is_close(from, to, nearest_share(from, to, pole), pole)
  }
}

pub proof fn direction_makes_no_difference(path: [Point], pole: Point) {
  claim grazes(path.reversed(), pole) == grazes(path, pole)

  // Each of the two is the other's reverse.
  a_reversed_path_grazes_too(path, pole)
  a_reversed_path_grazes_too(path.reversed(), pole)
}

pub spec fn nearest_share(from: Point, to: Point, pole: Point) -> Share {
  along = progress(from, to, pole)
  if along <= 0 { return Share { part: 0, whole: 1 } }
  if along >= from.squared_distance(to) { return Share { part: 1, whole: 1 } }
  Share { part: along, whole: from.squared_distance(to) }
}
