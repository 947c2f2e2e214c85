// Integrates along a path by sampling the function. It knows nothing of residues or winding
// numbers, which is what makes it a check on them.
import ./complex { Complex }
import ./detours { SidedPole }
import ./grid { FinePoint, Point, in_units }
import ./line { Side }
import ./marks { Factors }

// The five-point Gauss-Legendre rule on the interval from -1 to 1, as places and weights.
const rule: List<(F64, F64)> = [
  (-0.906179845938664, 0.23692688505618908),
  (-0.5384693101056831, 0.47862867049936647),
  (0.0, 0.5688888888888889),
  (0.5384693101056831, 0.47862867049936647),
  (0.906179845938664, 0.23692688505618908),
]

// An edge is halved until that changes its sum by less than this share of its size.
const tolerance = 1e-13
const most_halvings = 8

// The real line is followed edge by edge for this many grid steps each way, and the rest of it is
// folded up and cut into panels.
const far = 16_000.0
const tail_panels = 16

// A wide detour keeps to where f is small, so less is lost to rounding. This is in grid steps.
const widest_detour = 1000.0

// An edge of the line is cut short near the poles, and then needs fewer halvings.
const line_halvings = 4

// A larger rounding error than this could matter to the comparison, so it's never hidden.
const negligible = 1e-9

pub data Integral {
  value: Complex,

  // The integral of |f| |dz|. Rounding errors are in proportion to this, and not to the value.
  size: F64,

  // The running total at each point of the path, and then once more on getting back to the start.
  // The real line has none.
  trail: List<Complex>,
}

// An Integral's value and size, over some part of the path.
data PartialSum { value: Complex = Complex {}, size: F64 = 0.0 }
PartialSum is vector

pub fn value_at(factors: Factors, z: Complex) -> Complex {
  var above = Complex { re: 1.0 }, below = Complex { re: 1.0 }
  for place, power in factors {
    offset = z - Complex.at(place)
    for _ in 0..power.abs() {
      if power > 0 { above = above * offset } else { below = below * offset }
    }
  }

  above / below
}

// The path has to keep clear of the poles.
pub fn integrate(factors: Factors, path: [Point]) -> Integral {
  var total = PartialSum {}
  var trail: List<Complex> = [total.value]
  for i, start in path {
    (from, to) = (Complex.at(start), Complex.at(path[(i + 1) % path.size]))
    total += refined(factors, from, to, sampled(factors, from, to), most_halvings)
    trail.push(total.value)
  }

  Integral { value: total.value, size: total.size, trail }
}

// Integrates along the whole real line, with symmetric limits. The function has to fall off, every
// pole needs a side, and one on the path has to be simple. `direction` is 1 for left to right, and
// otherwise -1.
pub fn integrate_line(factors: Factors, poles: [SidedPole], direction: Int) -> Integral {
  // A principal value is the mean of the detours to either side.
  middle = if poles.any(pole => pole.side == :on_path) {
    (near_part(factors, pushed(poles, :above)) + near_part(factors, pushed(poles, :below))) / 2.0
  } else {
    near_part(factors, poles)
  }

  total = middle + tails(factors)
  Integral { value: total.value * F64(direction), size: total.size, trail: [] }
}

fn pushed(poles: [SidedPole], side: Side) -> List<SidedPole> {
  poles.map(pole => if pole.side == :on_path { SidedPole { ..pole, side } } else { pole })
}

fn near_part(factors: Factors, poles: [SidedPole]) -> PartialSum {
  corners = detours.corners(poles, widest_detour, far)
  var total = PartialSum {}
  for i in 1..corners.size { total += graded(factors, poles, corners[i - 1], corners[i]) }
  total
}

// Cuts an edge until each part is short beside its distance from the poles.
fn graded(factors: Factors, poles: [SidedPole], from: FinePoint, to: FinePoint) -> PartialSum {
  middle = (from + to) / 2.0
  nearest = poles.min_by(pole => (pole.at.fine() - middle).length()) else panic("f falls off")
  origin = nearest.at.fine()
  if 2.0 * (to - from).length() > (origin - middle).length() {
    return graded(factors, poles, from, middle) + graded(factors, poles, middle, to)
  }

  // A detour can pass 0.0005 from a pole. Measuring from that pole keeps all the gap's digits.
  var shifted = Factors()
  for place, power in factors {
    shifted[Point { x: place.x - nearest.at.x, y: place.y - nearest.at.y }] = power
  }

  (start, end) = (Complex.at_fine(from - origin), Complex.at_fine(to - origin))
  refined(shifted, start, end, sampled(shifted, start, end), line_halvings)
}

// Integrates f(x) + f(-x) from `far` to infinity. With x = far / t, that's smooth for t from 0
// to 1.
fn tails(factors: Factors) -> PartialSum {
  half = 0.5 / F64(tail_panels)
  var total = PartialSum {}
  for panel in 0..tail_panels {
    for (place, weight) in rule {
      t = (F64(2 * panel + 1) + place) * half
      x = in_units(far) / t
      for re in [x, -x] {
        value = value_at(factors, Complex { re }) * (x / t * half * weight)
        total += PartialSum { value, size: value.abs() }
      }
    }
  }

  total
}

// How far the value may be from the truth through rounding alone.
pub fn Integral.uncertainty(self) -> F64 { @size * tolerance }

// The value, with 0 for a part that's negligible and can't be told from a rounding error.
pub fn Integral.without_noise(self) -> Complex {
  noise = min(@uncertainty(), negligible)
  Complex {
    re: if @value.re.abs() <= noise { 0.0 } else { @value.re },
    im: if @value.im.abs() <= noise { 0.0 } else { @value.im },
  }
}

fn refined(
  factors: Factors,
  from: Complex,
  to: Complex,
  rough: PartialSum,
  halvings: Int,
) -> PartialSum {
  middle = (from + to) / 2.0
  (first, second) = (sampled(factors, from, middle), sampled(factors, middle, to))
  both = first + second
  if halvings == 0 or (both.value - rough.value).abs() <= tolerance * both.size { return both }
  refined(factors, from, middle, first, halvings - 1)
    + refined(factors, middle, to, second, halvings - 1)
}

fn sampled(factors: Factors, from: Complex, to: Complex) -> PartialSum {
  (middle, half) = ((from + to) / 2.0, (to - from) / 2.0)
  var total = PartialSum {}
  for (place, weight) in rule {
    value = value_at(factors, middle + half * place) * half * weight
    total += PartialSum { value, size: value.abs() }
  }

  total
}
