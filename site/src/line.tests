import ./helpers { line_with, point, pole, zero }

test "off the axis, a pole's side is where it is, whatever its choice" {
  line = line_with([Choice.all[each(0..4)]])
  standings =
    [0.1, 0.099, 0.001, -0.099, -0.1].map(y => line.standing([pole(0, 1, y)], point(1, y)))
  expect standings == [:counted(:above), :too_close, :too_close, :too_close, :counted(:below)]
}

test "on the axis, a pole's side is its own choice" {
  placed = [pole(0, 0, 0), pole(1, 1, 0), pole(2, 2, 0), pole(3, 3, 0), zero(0, 1, 0)]
  line = line_with([:unset, :plus, :minus, :principal])
  expect placed[..4].map(mark => line.standing(placed, mark.at))
    == [:too_close, :counted(:above), :counted(:below), :counted(:on_path)]
}

fn stacked(choices: [Choice]) -> Standing {
  line_with(choices).standing(List.filled_by(choices.size, i => pole(i, 0, 0)), point(0, 0))
}

test "poles at one place need a choice each, and pinch the path if those differ" {
  expect stacked([:minus, :minus]) == :counted(:below)
  expect stacked([:plus, :minus]) == :pinched and stacked([:plus, :principal]) == :pinched
  expect stacked([:plus, :unset]) == :too_close and stacked([:plus, :minus, :unset]) == :too_close
}
