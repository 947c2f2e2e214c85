// Works out a residue exactly, from the function's Laurent series at the pole.
import ./exact { Fraction, Gaussian }
import ./grid { Point, steps_per_unit }
import ./marks { Factors }

// The first few terms of a power series in t, where t is the offset from the pole in grid steps.
type Series = List<Gaussian>

// Near a pole of order m, the function is g(t) / t^m, and its residue is g's term in t^(m - 1).
pub fn residue_at(factors: Factors, pole: Point) -> Fraction {
  order = -(factors.get(pole) else 0)
  if order <= 0 { return Fraction.zero() }

  var above = series_of_one(order), below = series_of_one(order)
  for place, power in factors {
    if place == pole { continue }
    edit series = if power > 0 { above } else { below }
    offset = Gaussian(pole.x - place.x, pole.y - place.y)
    for _ in 0..power.abs() { multiply_by_t_plus(edit series, offset) }
  }

  in_units(last_term_of_quotient(above, below), factors.values().sum() + 1)
}

fn series_of_one(terms: Size) -> Series {
  List.filled_by(terms, k => Gaussian(if k == 0 { 1 } else { 0 }))
}

fn multiply_by_t_plus(edit series: Series, offset: Gaussian) {
  for k in reverse 0..series.size {
    series[k] = series[k].times(offset)
    if k > 0 { series[k] = series[k].plus(series[k - 1]) }
  }
}

// This is long division. Term k is kept multiplied by lead^(k + 1), so that it stays whole.
fn last_term_of_quotient(above: Series, below: Series) -> Fraction {
  lead = below[0]
  var terms = Series()
  for k in 0..above.size {
    var term = above[k].times(lead.pow(k))
    for j in 1..=k {
      term = term.minus(below[j].times(terms[k - j]).times(lead.pow(j - 1)))
    }

    terms.push(term)
  }

  Fraction { top: terms[terms.size - 1], bottom: lead.pow(terms.size) }
}

// Converts from grid steps to the plane's own units, for a value that's a length to this power.
fn in_units(value: Fraction, power: Int) -> Fraction {
  scale = Gaussian(steps_per_unit).pow(power.abs())
  if power < 0 {
    value.times(scale)
  } else {
    Fraction { ..value, bottom: value.bottom.times(scale) }
  }
}
