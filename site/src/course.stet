// The two kinds of path, as the log sees them. With either, each pole has a position, and the value
// is the sum of the poles' shares at their positions.
import ./closing { line_sum, read_line }
import ./grid { Point }
import ./line { Line, Side }
import ./marks { Mark }
import ./ratio { Ratio }
import ./rational { Pole, Rational }
import ./reading { Reading, residue_sum, share_of }
import ./winding { turns, winding_number }

pub type Course = closed(List<Point>) | line(Line)

// A pole's winding number on a closed path, or its side of the line, whichever arc closes that.
pub type Position = winding(Int) | side(Side)

pub fn Position.level(self) -> Int {
  match self {
    :winding(count) => count
    :side(side) => side.level
  }
}

// This is none for a pole that has no side of the line, and then there's no value either.
pub fn Course.position(self, marks: [Mark], at: Point) -> Position? {
  claim match (self, result) {
    (:closed(path), some(:winding(count))) => count == turns(path, at)
    (:line(along), some(:side(side))) => along.side(marks, at) == side
    (:line(along), none) => along.side(marks, at) is none
    else => false
  }

  match self {
    :closed(path) => :winding(winding_number(path, at))
    :line(along) => :side(try along.side(marks, at))
  }
}

pub fn Course.half_turns_per_level(self) -> Int {
  if self is :line(along) { along.direction() } else { 2 }
}

pub spec fn Course.sum(self, poles: [Pole], marks: [Mark]) -> Ratio {
  last = poles.last() else return Ratio.zero()
  others = @sum(poles[..poles.size - 1], marks)
  position = @position(marks, last.at) else return others
  others.plus(share_of(last, @half_turns_per_level() * position.level()))
}

pub spec fn Course.has_position_for_all(self, poles: [Pole], marks: [Mark]) -> Bool {
  every pole in poles { @position(marks, pole.at) is not none }
}

pub fn Course.reading(self, function: Rational) -> Reading {
  claim if result.value() is some(value) {
    value.ratio().is_same(@sum(function.poles, function.marks))
      and @has_position_for_all(function.poles, function.marks)
  }

  proof either_sum(self, function.poles, function.marks)
  match self {
    :closed(path) => Reading(function, path)
    :line(along) => read_line(function, along)
  }
}

proof fn either_sum(course: Course, poles: [Pole], marks: [Mark]) {
  claim course.sum(poles, marks) == match course {
    :closed(path) => residue_sum(poles, path)
    :line(along) => line_sum(poles, marks, along)
  }

  if not poles.is_empty() { either_sum(course, poles[..poles.size - 1], marks) }
}
