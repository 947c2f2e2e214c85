// The scenes that the page offers to start from.
import math { tau }

import ./complex { Complex }
import ./contour { Contour }
import ./grid { Point }
import ./marks { Index, Mark, Name, Order }
import ./scene { Scene }
import ./spline { Handle }

pub fn first_scene() -> Scene {
  Scene {
    marks: [pole(0, -1, 0), pole(1, 1, 1), pole(2, 1, -1), zero(0, -3, 1)],
    contour: Contour { handles: ring(-0.8, 0.2, 1.4) },
  }
}

fn place(re: F64, im: F64) -> Point { Complex { re, im }.nearest_point() }

fn pole(index: Index, re: F64, im: F64, order: Order = 1) -> Mark {
  Mark { name: Name { kind: :pole, index }, at: place(re, im), order }
}

fn zero(index: Index, re: F64, im: F64) -> Mark {
  Mark { name: Name { kind: :zero, index }, at: place(re, im) }
}

fn ring(re: F64, im: F64, radius: F64) -> List<Handle> {
  List.filled_by(6, i => {
    angle = tau * F64(i) / 6.0
    Handle { at: place(re + radius * angle.cos(), im + radius * angle.sin()) }
  })
}
