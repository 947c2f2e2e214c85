// The small circle that shows one pole's own contribution.
import ./clearance { grazes }
import ./contour { Contour, ring, ring_fits }
import ./grid { Point }
import ./marks { Mark, net_order, power_at }
import ./winding { turns, winding_number }

// A circle has this radius in grid steps, which is 0.5, unless something is in its way.
const widest = 500

pub type Refusal = near_the_edge | near_another_pole

// Rounded to whole steps, with a tie going down, half the distance is at least this radius.
fn is_within_halfway(radius: Int, center: Point, other: Point) -> Bool {
  (2 * radius - 1) * (2 * radius - 1) < center.squared_distance(other)
}

// The places of the poles that are left after cancelling, apart from any at the center.
fn other_poles(center: Point, placed: [Mark]) -> List<Point> {
  claim every at: Point {
    result.has(at) == (at != center and net_order(placed, at) < 0)
  }

  placed.map(mark => mark.at).filter(at => at != center and power_at(placed, at) < 0)
}

pub fn circle_around(center: Point, placed: [Mark]) -> Contour {
  // It winds once around the center, and around no other pole.
  claim if succeeds { turns(result.path(), center) == 1 }
  claim if succeeds {
    every at: Point {
      if at != center and net_order(placed, at) < 0 { turns(result.path(), at) == 0 }
    }
  }

  others = other_poles(center, placed)
  wanted = largest_radius(radius => others.all(at => is_within_halfway(radius, center, at)))
  radius = min(wanted, largest_radius(radius => ring_fits(center, radius)))
  circle = Contour { handles: ring(center, radius) }
  path = circle.path()
  if radius < wanted and grazes(path, center) { fail Refusal.near_the_edge }

  // The curve is worked out in floats and rounded to the grid, so its turns are counted to be sure.
  if winding_number(path, center) != 1 or others.any(at => winding_number(path, at) != 0) {
    fail Refusal.near_another_pole
  }

  circle
}

fn largest_radius(is_allowed: fn(Int) -> Bool) -> Int {
  for radius in reverse 1..=widest {
    if is_allowed(radius) { return radius }
  }

  0
}
