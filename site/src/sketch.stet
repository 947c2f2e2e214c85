// Turns a freehand stroke into a contour. A stroke counts as closed by a straight line from its end
// to its start, and that's called its loop.
import ./clearance { edge_comes_nearer, grazes }
import ./contour { Contour, most_handles }
import ./grid { Point }
import ./rational { Rational }
import ./reading { Reading }
import ./tracing { Guide }
import ./winding { turns, winding_number }

// A loop is promised its own value if it keeps this many grid steps from every pole, which is 0.2.
const safe_distance = 200

// How many handles to smooth a stroke with. Each try leaves more to spend on passing the poles.
const budgets = [most_handles, 30, 20, 10, 5]

pub type Refusal = too_short | too_winding | past_the_edge

fn is_safe(stroke: [Point], function: Rational) -> Bool {
  for i, from in stroke {
    to = stroke[(i + 1) % stroke.size]
    if function.poles.any(pole => edge_comes_nearer(safe_distance, from, to, pole.at)) {
      return false
    }
  }

  true
}

pub fn contour_along(stroke: [Point], function: Rational) -> Contour {
  // A safe loop's path has a value, and the loop's winding numbers.
  claim if succeeds and is_safe(stroke, function) {
    read = Reading(function, result.path())
    read.value() is not none and every term in read.terms {
      term.winding is :whole(count) and count == turns(stroke, term.pole.at)
    }
  }

  // Any other loop is drawn, so long as it's long enough.
  claim if fails and not is_safe(stroke, function) { fails Refusal.too_short }

  guide = Guide(stroke) else fail Refusal.too_short
  poles = function.poles.map(pole => pole.at)
  if is_safe(stroke, function) {
    return steered(guide, stroke, poles) else fail why_not_steered(guide, stroke, poles)
  }

  // A loop that isn't safe is still steered past the poles that it isn't too close to, if it can
  // be.
  steered(guide, stroke, poles.filter(at => not grazes(stroke, at))) else guide.smoothed
}

// A path that passes these poles as the stroke's loop does, or none if no budget gives one.
fn steered(guide: Guide, stroke: [Point], poles: [Point]) -> Contour? {
  for budget in budgets {
    drawn = guide.traced(budget, poles) else continue
    if passes_alike(drawn.path(), stroke, poles) { return drawn }
  }

  none
}

// If the guide itself passes the poles well, there were only too few handles to follow it.
// Otherwise it went wrong in being pressed onto the board.
fn why_not_steered(guide: Guide, stroke: [Point], poles: [Point]) -> Refusal {
  if passes_alike(guide.points, stroke, poles) { :too_winding } else { :past_the_edge }
}

// Says that the path keeps clear of these poles, and winds around each as the stroke's loop does.
fn passes_alike(path: [Point], stroke: [Point], poles: [Point]) -> Bool {
  poles.all(at => not grazes(path, at) and winding_number(path, at) == winding_number(stroke, at))
}
