// Complex numbers with no rounding. Poles that are close together have huge residues that nearly
// cancel, so in floating point their sum could be nothing but noise.
import big { Integer }

import ./complex { Complex }

// A complex number whose parts are whole numbers of any size.
pub data Gaussian { re: Integer, im: Integer }

pub fn Gaussian.new(re: Int, im: Int = 0) -> Gaussian {
  Gaussian { re: Integer.from_int(re), im: Integer.from_int(im) }
}

pub fn Gaussian.plus(self, other: Gaussian) -> Gaussian {
  Gaussian { re: @re.add(other.re), im: @im.add(other.im) }
}

pub fn Gaussian.minus(self, other: Gaussian) -> Gaussian {
  Gaussian { re: @re.sub(other.re), im: @im.sub(other.im) }
}

pub fn Gaussian.times(self, other: Gaussian) -> Gaussian {
  Gaussian {
    re: @re.mul(other.re).sub(@im.mul(other.im)),
    im: @re.mul(other.im).add(@im.mul(other.re)),
  }
}

pub fn Gaussian.pow(self, power: Size) -> Gaussian {
  var product = Gaussian(1)
  for _ in 0..power { product = product.times(self) }
  product
}

pub fn Gaussian.is_zero(self) -> Bool { @re.is_zero() and @im.is_zero() }

// It isn't kept in lowest terms, which would cost more than all the other arithmetic.
pub data Fraction { top: Gaussian, bottom: Gaussian } where not bottom.is_zero()

// The number (re + im i) / denominator.
pub data Parts { re: Integer, im: Integer, denominator: Integer }

pub fn Fraction.zero() -> Fraction { Fraction { top: Gaussian(0), bottom: Gaussian(1) } }

pub fn Fraction.is_zero(self) -> Bool { @top.is_zero() }

pub fn Fraction.plus(self, other: Fraction) -> Fraction {
  if other.is_zero() { return self }
  Fraction {
    top: @top.times(other.bottom).plus(other.top.times(@bottom)),
    bottom: @bottom.times(other.bottom),
  }
}

pub fn Fraction.minus(self, other: Fraction) -> Fraction { @plus(other.times(Gaussian(-1))) }

pub fn Fraction.times(self, factor: Gaussian) -> Fraction {
  Fraction { top: @top.times(factor), bottom: @bottom }
}

pub fn Fraction.parts(self) -> Parts {
  conjugate = Gaussian { re: @bottom.re, im: @bottom.im.neg() }
  top = @top.times(conjugate)
  Parts { re: top.re, im: top.im, denominator: @bottom.times(conjugate).re }
}

pub fn Fraction.rounded(self) -> Complex {
  Parts { re, im, denominator } = @parts()
  Complex { re: quotient(re, denominator), im: quotient(im, denominator) }
}

fn quotient(top: Integer, bottom: Integer) -> F64 {
  top.divide_to_float(bottom) else panic("no residue on the board is too large for a float")
}
