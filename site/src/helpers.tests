import random

import ./complex { Complex }
import ./contour { Contour }
import ./spline { Handle }
import ./grid { Point, board_x, board_y }
import ./line { Arc, Choice, Line }
import ./marks { Index, Kind, Mark, Name, Order, highest_order, most_of_a_kind }
import ./scene { Scene }

// These take a place as it's written on the axes, and not in grid steps.
pub fn point(x: F64, y: F64) -> Point {
  Point { x: (x * 1000.0).round().to_int_clamped(), y: (y * 1000.0).round().to_int_clamped() }
}

pub fn pole(index: Index, x: F64, y: F64, order: Order = 1) -> Mark {
  Mark { name: Name { kind: :pole, index }, at: point(x, y), order }
}

pub fn zero(index: Index, x: F64, y: F64, order: Order = 1) -> Mark {
  Mark { name: Name { kind: :zero, index }, at: point(x, y), order }
}

// The choices are for poles A, B and so on.
pub fn line_with(choices: [Choice]) -> Line {
  var line = Line {}
  for index, choice in choices { line.choices[index] = choice }
  line
}

pub fn is_about(value: Complex, re: F64, im: F64) -> Bool {
  (value - Complex { re, im }).abs() < 1e-9
}

// Generated marks have few places to choose from, so they often stack up and cancel.
pub type Spot = Int where -2 <= it <= 2
pub data Sample { is_pole: Bool, x: Spot, y: Spot, order: Order }

pub fn marks_of(samples: [Sample], spacing: F64) -> List<Mark> {
  List.filled_by(min(samples.size, 8), index => {
    Sample { is_pole, x, y, order } = samples[index]
    name = Name { kind: if is_pole { :pole } else { :zero }, index }
    Mark { name, at: point(F64(x) * spacing, F64(y) * spacing), order }
  })
}

pub fn circle(x: F64, y: F64, radius: F64) -> Contour {
  places = [point(x + radius, y), point(x, y + radius), point(x - radius, y), point(x, y - radius)]
  Contour { handles: places.map(at => Handle { at }) }
}

pub type Tenths = Int where -29 <= it <= 29
pub type Outline = List<(Tenths, Tenths, Bool)> where 3 <= it.size <= 8

pub fn contour_of(outline: Outline) -> Contour {
  Contour {
    handles: outline.map(((x, y, is_corner)) => Handle {
      at: Point { x: x * 100, y: y * 100 },
      is_corner,
    }),
  }
}

fn some_point(edit dice: random.Rng) -> Point {
  Point { x: dice.below(2 * board_x + 1) - board_x, y: dice.below(2 * board_y + 1) - board_y }
}

// A scene that uses the whole board, with up to as many marks as it holds. Some of them are
// stacked.
pub fn some_scene(edit dice: random.Rng) -> Scene {
  var placed = List<Mark>(), handles = List<Handle>()
  for kind in Kind.all {
    for index in 0..dice.below(most_of_a_kind + 1) {
      at = if index > 0 and dice.below(3) == 0 { placed[0].at } else { some_point(edit dice) }
      placed.push(Mark { name: Name { kind, index }, at, order: dice.below(highest_order) + 1 })
    }
  }

  for _ in 0..3 + dice.below(6) {
    handles.push(Handle { at: some_point(edit dice), is_corner: dice.below(4) == 0 })
  }

  Scene { marks: placed, contour: Contour { handles } }
}

// Up to 16 marks, mostly with a value along the line. Many are on the axis, stacked or crowded.
pub fn some_line_scene(edit dice: random.Rng) -> (List<Mark>, Line) {
  (spacing, middle) = ([1, 50, 300][dice.below(3)], dice.below(6001) - 3000)
  poles = 1 + dice.below(most_of_a_kind)
  var placed = List<Mark>()
  var line = Line { arc: Arc.all[dice.below(2)], is_reversed: dice.below(2) == 0 }
  for (kind, count) in [(Kind.pole, poles), (Kind.zero, dice.below(poles + 1))] {
    for index in 0..count {
      crowded = Point {
        x: middle + spacing * (dice.below(7) - 3),
        y: [0, 0, 100, -100][dice.below(4)],
      }

      at = if dice.below(3) == 0 { some_point(edit dice) } else { crowded }
      order = if dice.below(2) == 0 { 1 } else { dice.below(highest_order) + 1 }
      if kind == :pole {
        line.choices[index] = match placed.first_where(mark => mark.at == at) {
          some(under) if dice.below(4) > 0 => line.choices[under.name.index]
          else => [Choice.plus, :minus, :principal][dice.below(if order == 1 { 3 } else { 2 })]
        }
      }

      placed.push(Mark { name: Name { kind, index }, at, order })
    }
  }

  (placed, line)
}
