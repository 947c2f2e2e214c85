// Integrates along a path by sampling the function. It knows nothing of residues or winding
// numbers, which is what makes it a check on them.
import ./complex { Complex }
import ./grid { Point }
import ./marks { Factors }

// The five-point Gauss-Legendre rule on the interval from -1 to 1, as places and weights.
const rule: List<(F64, F64)> = [
  (-0.906179845938664, 0.23692688505618908),
  (-0.5384693101056831, 0.47862867049936647),
  (0.0, 0.5688888888888889),
  (0.5384693101056831, 0.47862867049936647),
  (0.906179845938664, 0.23692688505618908),
]

// A piece is halved until that changes it by less than this share of its size.
const tolerance = 1e-13
const most_halvings = 8

// A larger rounding error than this could matter to the comparison, so it's never hidden.
const negligible = 1e-9

pub data Integral {
  value: Complex,

  // The integral of |f| |dz|. Rounding errors are in proportion to this, and not to the value.
  size: F64,

  // The running total at each point of the path, and then once more on getting back to the start.
  trail: List<Complex>,
}

data Piece { value: Complex = Complex {}, size: F64 = 0.0 }
Piece is vector

pub fn value_at(factors: Factors, z: Complex) -> Complex {
  var above = Complex { re: 1.0 }, below = Complex { re: 1.0 }
  for place, power in factors {
    offset = z - Complex.at(place)
    for _ in 0..power.abs() {
      if power > 0 { above = above * offset } else { below = below * offset }
    }
  }

  above / below
}

// The path has to keep clear of the poles.
pub fn integrate(factors: Factors, path: [Point]) -> Integral {
  var total = Piece {}
  var trail: List<Complex> = [total.value]
  for i, start in path {
    (from, to) = (Complex.at(start), Complex.at(path[(i + 1) % path.size]))
    total += refined(factors, from, to, sampled(factors, from, to), most_halvings)
    trail.push(total.value)
  }

  Integral { value: total.value, size: total.size, trail }
}

// How far the value may be from the truth through rounding alone.
pub fn Integral.uncertainty(self) -> F64 { @size * tolerance }

// The value, with 0 for a part that's negligible and can't be told from a rounding error.
pub fn Integral.without_noise(self) -> Complex {
  noise = min(@uncertainty(), negligible)
  Complex {
    re: if @value.re.abs() <= noise { 0.0 } else { @value.re },
    im: if @value.im.abs() <= noise { 0.0 } else { @value.im },
  }
}

fn refined(factors: Factors, from: Complex, to: Complex, rough: Piece, halvings: Int) -> Piece {
  middle = (from + to) / 2.0
  (first, second) = (sampled(factors, from, middle), sampled(factors, middle, to))
  both = first + second
  if halvings == 0 or (both.value - rough.value).abs() <= tolerance * both.size { return both }
  refined(factors, from, middle, first, halvings - 1)
    + refined(factors, middle, to, second, halvings - 1)
}

fn sampled(factors: Factors, from: Complex, to: Complex) -> Piece {
  (middle, half) = ((from + to) / 2.0, (to - from) / 2.0)
  var piece = Piece {}
  for (place, weight) in rule {
    value = value_at(factors, middle + half * place) * half * weight
    piece += Piece { value, size: value.abs() }
  }

  piece
}
