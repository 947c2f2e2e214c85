import ./helpers { circle, point, pole, zero }

const start = Scene { marks: [pole(0, 0.013, 0), zero(0, 2, 2)], contour: circle(0, 0, 1) }

fn grip_at(x: F64, y: F64) -> Grip { Grip(start, point(x, y), 150, none) }

test "a press takes a mark, a handle, a new handle on the curve, or else the whole path" {
  expect grip_at(2.1, 2).piece == :mark(start.marks[1].name)
  expect grip_at(0, 1.1).piece == :handle(1) and grip_at(0, 1.1).scene == start
  expect grip_at(-0.7, 0.7).piece == :handle(2)
  expect grip_at(-0.7, 0.7).scene.contour.handles.size == 5
  expect grip_at(3, 0).pulled(point(2, 1)).contour == circle(-1, 1, 1)
}

test "a mark lands on a round number, or on a mark that's near, and never off the board" {
  expect grip_at(2, 2).pulled(point(-1.23, 0.52)).marks[1].at == point(-1.25, 0.5)
  expect grip_at(2, 2).pulled(point(0.1, 0.05)).marks[1].at == point(0.013, 0)
  expect grip_at(2, 2).pulled(point(15, -15)).marks[1].at == point(3.9, -2.9)
}

test "a mark is drawn to another that's within 0.14, and no further" {
  expect landing(point(1.14, 0), [pole(0, 1, 0)]) == point(1, 0)
  expect landing(point(1.141, 0), [pole(0, 1, 0)]) == point(1.15, 0)
}

test "of two marks at one place, a press takes the selected one" {
  stacked = Scene { ..start, marks: [pole(0, 0, 0), zero(0, 0, 0)] }
  for mark in stacked.marks {
    expect Grip(stacked, point(0, 0), 150, :mark(mark.name)).piece == :mark(mark.name)
  }
}

test "on the real line, a press takes a mark or nothing" {
  on_line = Scene { ..start, is_on_line: true }
  missed = Grip(on_line, each(point(0, 1), point(-0.7, 0.7), point(3, 0)), 150, none)
  expect missed.piece is none and missed.pulled(point(2, 1)) == on_line
  expect Grip(on_line, point(2, 2), 150, none).pulled(point(1, 0)).marks[1].at == point(1, 0)
}
