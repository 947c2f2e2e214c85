// Complex fractions as they're worked on paper. These never run. They're what the claims about
// values are written in, and they share nothing with the arithmetic in exact.stet.

part proofs/ratio

// The number re + im i.
pub spec data Whole { re: Int = 0, im: Int = 0 }

pub spec fn Whole.is_zero(self) -> Bool { @re == 0 and @im == 0 }

pub spec fn Whole.plus(self, other: Whole) -> Whole {
  Whole { re: @re + other.re, im: @im + other.im }
}

pub spec fn Whole.times(self, other: Whole) -> Whole {
  Whole { re: @re * other.re - @im * other.im, im: @re * other.im + @im * other.re }
}

pub spec data Ratio { top: Whole, bottom: Whole }

pub spec fn Ratio.zero() -> Ratio { Ratio { top: Whole {}, bottom: Whole { re: 1 } } }

pub spec fn Ratio.is_number(self) -> Bool { not @bottom.is_zero() }

// This says that they're the same number, as 1/2 and 2/4 are. Nothing equals 0/0.
pub spec fn Ratio.is_same(self, other: Ratio) -> Bool {
  @is_number() and other.is_number() and @top.times(other.bottom) == other.top.times(@bottom)
}

pub spec fn Ratio.plus(self, other: Ratio) -> Ratio {
  Ratio {
    top: @top.times(other.bottom).plus(other.top.times(@bottom)),
    bottom: @bottom.times(other.bottom),
  }
}

pub spec fn Ratio.times(self, factor: Whole) -> Ratio {
  Ratio { top: @top.times(factor), bottom: @bottom }
}

pub spec fn Ratio.negated(self) -> Ratio {
  Ratio { top: Whole { re: -@top.re, im: -@top.im }, bottom: @bottom }
}

pub spec fn Ratio.minus(self, other: Ratio) -> Ratio { @plus(other.negated()) }
