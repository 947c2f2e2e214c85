import ./grid { Point, reach, steps_per_unit }

pub data Complex { re: F64 = 0.0, im: F64 = 0.0 }
pub Complex is vector

pub fn Complex.times(self, other: Complex) -> Complex {
  Complex { re: @re * other.re - @im * other.im, im: @re * other.im + @im * other.re }
}

pub fn Complex.over(self, other: Complex) -> Complex { self * other.conjugate() / other.dot(other) }

pub fn Complex.conjugate(self) -> Complex { Complex { re: @re, im: -@im } }
pub fn Complex.dot(self, other: Complex) -> F64 { @re * other.re + @im * other.im }
pub fn Complex.abs(self) -> F64 { @dot(self).sqrt() }
pub fn Complex.angle(self) -> F64 { @im.atan2(@re) }

// The same direction at a length of 1. Zero has no direction, and stays zero.
pub fn Complex.direction(self) -> Complex {
  if @abs() == 0.0 { self } else { self / @abs() }
}

pub fn Complex.at(point: Point) -> Complex {
  Complex { re: F64(point.x), im: F64(point.y) } / F64(steps_per_unit)
}

pub fn Complex.nearest_point(self) -> Point {
  steps = self * F64(steps_per_unit)
  Point {
    x: steps.re.round().to_int_clamped(-reach, reach),
    y: steps.im.round().to_int_clamped(-reach, reach),
  }
}
