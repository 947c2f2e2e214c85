// Complex numbers with no rounding. Poles that are close together have huge residues that nearly
// cancel, so in floating point their sum could be nothing but noise.
import big { Integer }

import ./complex { Complex }
import ./ratio { Ratio, Whole, product_is_not_zero }

// A complex number whose parts are whole numbers of any size.
pub data Gaussian { re: Integer, im: Integer }

pub spec fn Gaussian.whole(self) -> Whole { Whole { re: @re.value(), im: @im.value() } }

pub fn Gaussian.new(re: Int, im: Int = 0) -> Gaussian {
  claim result.whole() == Whole { re, im }

  Gaussian { re: Integer.from_int(re), im: Integer.from_int(im) }
}

pub fn Gaussian.plus(self, other: Gaussian) -> Gaussian {
  claim result.whole() == @whole().plus(other.whole())

  Gaussian { re: @re.add(other.re), im: @im.add(other.im) }
}

pub fn Gaussian.minus(self, other: Gaussian) -> Gaussian {
  claim result.whole().plus(other.whole()) == @whole()

  Gaussian { re: @re.sub(other.re), im: @im.sub(other.im) }
}

pub fn Gaussian.times(self, other: Gaussian) -> Gaussian {
  claim result.whole() == @whole().times(other.whole())

  Gaussian {
    re: @re.mul(other.re).sub(@im.mul(other.im)),
    im: @re.mul(other.im).add(@im.mul(other.re)),
  }
}

pub fn Gaussian.pow(self, power: Size) -> Gaussian {
  var product = Gaussian(1)
  for _ in 0..power { product = product.times(self) }
  product
}

pub fn Gaussian.is_zero(self) -> Bool { @re.is_zero() and @im.is_zero() }

// It isn't kept in lowest terms, which would cost more than all the other arithmetic.
pub data Fraction { top: Gaussian, bottom: Gaussian } where not bottom.is_zero()

pub spec fn Fraction.ratio(self) -> Ratio {
  claim result.is_number()

  Ratio { top: @top.whole(), bottom: @bottom.whole() }
}

// The number (re + im i) / denominator.
pub data Parts { re: Integer, im: Integer, denominator: Integer }

pub fn Fraction.zero() -> Fraction { Fraction { top: Gaussian(0), bottom: Gaussian(1) } }

pub fn Fraction.is_zero(self) -> Bool { @top.is_zero() }

pub fn Fraction.plus(self, other: Fraction) -> Fraction {
  claim result.ratio().is_same(@ratio().plus(other.ratio()))

  proof product_is_not_zero(@bottom.whole(), other.bottom.whole())
  if other.is_zero() { return self }
  Fraction {
    top: @top.times(other.bottom).plus(other.top.times(@bottom)),
    bottom: @bottom.times(other.bottom),
  }
}

pub fn Fraction.minus(self, other: Fraction) -> Fraction {
  claim result.ratio().is_same(@ratio().minus(other.ratio()))

  @plus(other.times(Gaussian(-1)))
}

pub fn Fraction.times(self, factor: Gaussian) -> Fraction {
  claim result.ratio() == @ratio().times(factor.whole())

  Fraction { top: @top.times(factor), bottom: @bottom }
}

pub fn Fraction.parts(self) -> Parts {
  claim @ratio().is_same(Ratio {
    top: Whole { re: result.re.value(), im: result.im.value() },
    bottom: Whole { re: result.denominator.value() },
  })

  conjugate = Gaussian { re: @bottom.re, im: @bottom.im.neg() }
  top = @top.times(conjugate)
  proof product_is_not_zero(@bottom.whole(), conjugate.whole())
  Parts { re: top.re, im: top.im, denominator: @bottom.times(conjugate).re }
}

pub fn Fraction.rounded(self) -> Complex {
  Parts { re, im, denominator } = @parts()
  Complex { re: quotient(re, denominator), im: quotient(im, denominator) }
}

fn quotient(top: Integer, bottom: Integer) -> F64 {
  top.divide_to_float(bottom) else panic("no residue on the board is too large for a float")
}
