// Turns a freehand stroke into a contour. A stroke counts as closed by a straight line from its end
// to its start, and that's called its loop.
import ./clearance { edge_comes_nearer }
import ./complex { Complex }
import ./contour { Contour, Handles, most_handles }
import ./grid { Point, nearest_on_board }
import ./rational { Rational }
import ./reading { Reading }
import ./spline { Handle }
import ./winding { turns }

// A loop is promised its own value if it keeps this many grid steps from every pole, which is 0.2.
const safe_distance = 200

// These are lengths in the plane.
const shortest_stroke = 0.8
const least_spacing = 0.25
const most_spacing = 1.2

// A stretch that's this much longer than its chord has bent by about a fifth of a turn.
const bent_ratio = 1.07

fn is_safe(stroke: [Point], function: Rational) -> Bool {
  for i, from in stroke {
    to = stroke[(i + 1) % stroke.size]
    if function.poles.any(pole => edge_comes_nearer(safe_distance, from, to, pole.at)) {
      return false
    }
  }

  true
}

// Returns none if the stroke is too short to be a loop.
pub fn contour_along(stroke: [Point], function: Rational) -> Contour? {
  // A safe loop's path has a value, and the loop's winding numbers.
  claim if result is some(drawn) and is_safe(stroke, function) {
    read = Reading(function, drawn.path())
    read.value() is not none and every term in read.terms {
      term.winding is :whole(count) and count == turns(stroke, term.pole.at)
    }
  }

  var length = 0.0
  for i in 1..stroke.size { length += distance(stroke[i - 1], stroke[i]) }
  if length < shortest_stroke { return none }

  places = spaced_out(stroke, max(least_spacing, length / F64(most_handles - 1)))
  Contour { handles: try Handles.of(places.map(at => Handle { at: nearest_on_board(at.x, at.y) })) }
}

// Picks places for handles, which are as close as `spacing` only where the stroke bends sharply.
fn spaced_out(stroke: [Point], spacing: F64) -> List<Point> {
  var places: List<Point> = [stroke[0]]
  var walked = 0.0
  for i in 1..stroke.size {
    walked += distance(stroke[i - 1], stroke[i])
    is_bent = walked > bent_ratio * distance(places[places.size - 1], stroke[i])
    if walked >= spacing and (is_bent or walked >= most_spacing) {
      places.push(stroke[i])
      walked = 0.0
    }
  }

  // The loop closes from where the stroke ended.
  if walked >= spacing / 2.0 { places.push(stroke[stroke.size - 1]) }

  // A last handle that's right beside the first would put a kink where the loop closes.
  if distance(places[0], places[places.size - 1]) < spacing / 2.0 { _ = places.pop() }
  places
}

fn distance(from: Point, to: Point) -> F64 { (Complex.at(to) - Complex.at(from)).abs() }
