// The two kinds of path, as the log sees them. With either, each pole has a level, and the value is
// the sum of the poles' shares at their levels.
import ./closing { line_sum, read_line }
import ./grid { Point }
import ./line { Line }
import ./marks { Mark }
import ./ratio { Ratio }
import ./rational { Pole, Rational }
import ./reading { Reading, residue_sum, share_of }
import ./winding { turns, winding_number }

pub type Course = closed(List<Point>) | line(Line)

// A pole's level is its winding number, or else its side of the line, whichever arc closes that.
pub fn Course.level(self, marks: [Mark], at: Point) -> Int {
  claim result == match self {
    :closed(path) => turns(path, at)
    :line(along) => along.level(marks, at)
  }

  match self {
    :closed(path) => winding_number(path, at)
    :line(along) => along.level(marks, at)
  }
}

pub fn Course.half_turns_per_level(self) -> Int {
  if self is :line(along) { along.direction() } else { 2 }
}

pub spec fn Course.sum(self, poles: [Pole], marks: [Mark]) -> Ratio {
  last = poles.last() else return Ratio.zero()
  @sum(poles[..poles.size - 1], marks)
    .plus(share_of(last, @half_turns_per_level() * @level(marks, last.at)))
}

pub fn Course.reading(self, function: Rational) -> Reading {
  claim if result.value() is some(value) {
    value.ratio().is_same(@sum(function.poles, function.marks))
  }

  proof either_sum(self, function.poles, function.marks)
  match self {
    :closed(path) => Reading(function, path)
    :line(along) => read_line(function, along)
  }
}

proof fn either_sum(course: Course, poles: [Pole], marks: [Mark]) {
  claim course.sum(poles, marks) == match course {
    :closed(path) => residue_sum(poles, path)
    :line(along) => line_sum(poles, marks, along)
  }

  if not poles.is_empty() { either_sum(course, poles[..poles.size - 1], marks) }
}
