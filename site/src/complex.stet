import ./grid { FinePoint, Point, in_units, nearest_coordinate }

// A place in the plane is in the units on its axes. One in grid steps is a Point or a FinePoint.
pub data Complex { re: F64 = 0.0, im: F64 = 0.0 }
pub Complex is vector

pub fn Complex.times(self, other: Complex) -> Complex {
  Complex { re: @re * other.re - @im * other.im, im: @re * other.im + @im * other.re }
}

pub fn Complex.over(self, other: Complex) -> Complex { self * other.conjugate() / other.dot(other) }

pub fn Complex.conjugate(self) -> Complex { Complex { re: @re, im: -@im } }
pub fn Complex.dot(self, other: Complex) -> F64 { @re * other.re + @im * other.im }
pub fn Complex.abs(self) -> F64 { @dot(self).sqrt() }
pub fn Complex.angle(self) -> F64 { @im.atan2(@re) }

// The same direction at a length of 1. Zero has no direction, and stays zero.
pub fn Complex.direction(self) -> Complex {
  if @abs() == 0.0 { self } else { self / @abs() }
}

pub fn Complex.at(point: Point) -> Complex {
  Complex { re: in_units(F64(point.x)), im: in_units(F64(point.y)) }
}

pub fn Complex.at_fine(point: FinePoint) -> Complex {
  Complex { re: in_units(point.x), im: in_units(point.y) }
}

pub fn Complex.nearest_point(self) -> Point {
  Point { x: nearest_coordinate(@re), y: nearest_coordinate(@im) }
}
