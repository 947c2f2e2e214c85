// Lays out the two routes to the integral's value. One is the running total of f(z) dz along the
// path, and the other is the poles' contributions, head to tail. They end at the same place.
import ./complex { Complex }
import ./reading { Reading, Term }

// The picture is a square that has (0, 0) in its middle. The routes keep within the inner size.
pub const outer_size = 220.0
const inner_size = 180.0

pub data Leg { pole: Text, from: Complex, to: Complex }

// These are places in the picture, where `im` points down.
pub data Routes { trail: List<Complex>, legs: List<Leg> }

pub fn lay_out(found: Reading) -> Routes? {
  :found(_, by_sampling) = found.outcome else return none
  legs = head_to_tail(found.terms)
  frame = Frame(by_sampling.trail + legs.map(leg => leg.to))
  Routes {
    trail: by_sampling.trail.map(total => frame.place(total)),
    legs: legs.map(leg => Leg { ..leg, from: frame.place(leg.from), to: frame.place(leg.to) }),
  }
}

fn head_to_tail(terms: [Term]) -> List<Leg> {
  var legs = List<Leg>(), from = Complex {}
  for term in terms {
    share = term.adds() else panic("there's no value unless every pole has a winding number")
    to = from + share.rounded()
    if to != from { legs.push(Leg { pole: term.pole.name, from, to }) }
    from = to
  }

  legs
}

data Frame { middle: Complex, scale: F64 }

fn Frame.new(values: [Complex]) -> Frame {
  var low = Complex {}, high = Complex {}
  for value in values {
    low = Complex { re: min(low.re, value.re), im: min(low.im, value.im) }
    high = Complex { re: max(high.re, value.re), im: max(high.im, value.im) }
  }

  extent = max(high.re - low.re, high.im - low.im)
  Frame { middle: (low + high) / 2.0, scale: if extent > 0.0 { inner_size / extent } else { 1.0 } }
}

fn Frame.place(self, value: Complex) -> Complex {
  Complex {
    re: ((value.re - @middle.re) * @scale).round_to(1),
    im: ((@middle.im - value.im) * @scale).round_to(1),
  }
}
