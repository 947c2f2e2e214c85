// Everything in the plane sits on a fine grid of whole numbers. So "is this the same place?" and
// "which side of the path is it on?" have exact answers, with no rounding.

pub const steps_per_unit = 1000

// The grid reaches well beyond the board, since a curve can bulge past its handles.
pub const reach = 16_000

pub type Coordinate = Int where -reach <= it <= reach

// These convert a length or a coordinate between grid steps and the plane's units.
pub fn in_units(steps: F64) -> F64 { steps / F64(steps_per_unit) }
pub fn in_steps(units: F64) -> F64 { units * F64(steps_per_unit) }

pub fn nearest_coordinate(units: F64) -> Coordinate {
  in_steps(units).round().to_int_clamped(-reach, reach)
}

// x is the real part and y is the imaginary part, so y points up.
pub data Point { x: Coordinate, y: Coordinate }

// This is positive if `point` is to the left of the line from `from` to `to`, negative if it's to
// the right, and zero if it's on the line. Its size is twice the area of their triangle.
pub fn side(from: Point, to: Point, point: Point) -> Int {
  (from.x - point.x) * (to.y - point.y) - (from.y - point.y) * (to.x - point.x)
}

pub fn Point.squared_distance(self, other: Point) -> Int {
  (other.x - @x) * (other.x - @x) + (other.y - @y) * (other.y - @y)
}

pub fn Point.is_within(self, distance: Int, other: Point) -> Bool {
  @squared_distance(other) <= distance * distance
}

// A place or an offset that's in grid steps, as a Point is, but may fall between them.
pub data FinePoint { x: F64 = 0.0, y: F64 = 0.0 }
pub FinePoint is vector

pub fn Point.fine(self) -> FinePoint { FinePoint { x: F64(@x), y: F64(@y) } }
pub fn FinePoint.length(self) -> F64 { (@x * @x + @y * @y).sqrt() }

// The board is the part of the plane where things can be placed, all of which is on the screen.
pub const board_x = 3900
pub const board_y = 2900

pub fn Point.is_on_board(self) -> Bool { @x.abs() <= board_x and @y.abs() <= board_y }

pub fn nearest_on_board(x: Int, y: Int) -> Point {
  claim result.is_on_board()

  Point { x: x.clamp(-board_x, board_x), y: y.clamp(-board_y, board_y) }
}
