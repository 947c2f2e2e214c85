import ./grid { Point }
import ./marks { Index, Mark, Name, Order }

// These take a place as it's written on the axes, and not in grid steps.
pub fn point(x: F64, y: F64) -> Point {
  Point { x: (x * 1000.0).round().to_int_clamped(), y: (y * 1000.0).round().to_int_clamped() }
}

pub fn pole(index: Index, x: F64, y: F64, order: Order = 1) -> Mark {
  Mark { name: Name { kind: :pole, index }, at: point(x, y), order }
}

pub fn zero(index: Index, x: F64, y: F64, order: Order = 1) -> Mark {
  Mark { name: Name { kind: :zero, index }, at: point(x, y), order }
}
