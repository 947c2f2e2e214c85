import ./closing { read_line }
import ./helpers { line_with, point, pole }
import ./line { Arc, Choice }
import ./rational { Rational }
import ./winding { winding_number }

test "the figure that's drawn winds around each pole as the table says, even in a corner" {
  function = Rational([
    pole(0, 3.9, 0), pole(1, -3.9, 0), pole(2, 3.9, 2.9), pole(3, -3.9, -2.9), pole(4, 0, 2.9),
    pole(5, 1, 0), pole(6, 1.05, 0), pole(7, 1, -0.1),
  ])
  (one, other) = each((Choice.plus, Choice.minus), (Choice.minus, Choice.plus))
  along = Line { ..line_with([one, other, one, one, one, one, other]), arc: Arc.all[each(0, 1)] }
  figure = Figure(detours.sided_poles(function, along), along)
  for term in read_line(function, along).terms {
    expect term.winding == :whole(winding_number(figure.line + figure.arc, term.pole.at))
  }

  expect (figure.line + figure.arc).all(at => at.x.abs() < 4000 and at.y.abs() < 3000)
}

test "arrowheads follow the line and come back along the arc, in the picture's clockwise degrees" {
  poles = [SidedPole { at: point(0.5, 0), side: :above }]
  expect Figure(poles, Line {}).arrows.map(arrow => arrow.degrees) == [0.0, 0.0, 0.0, -143.0, 143.0]
  expect Figure(poles, Line { arc: :below, is_reversed: true }).arrows.map(arrow => arrow.degrees)
    == [180.0, 180.0, 180.0, -37.0, 37.0]
}
