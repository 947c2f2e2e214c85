// The whole real axis as a path, and which side of it each pole counts as being on.
import ./clearance { radius }
import ./grid { Point }
import ./marks { Mark, most_of_a_kind }

// Where the infinite arc closes the path. It goes counterclockwise above, and clockwise below.
pub table Arc | turn: Int {
  above       | 1
  below       | -1
}

// What's to be done about a pole while it's exactly on the axis.
pub table Choice | label: Str {
  unset          | "none"
  plus           | "+iε"
  minus          | "−iε"
  principal      | "principal value"
}

// Where a pole is. Its level is how many half turns the line makes around it, from left to right.
pub table Side | level: Int {
  above        | 1
  on_path      | 0
  below        | -1
}

pub type Standing = counted(Side) | too_close | pinched

// There's a choice for each pole's index. They're kept here and not on the marks, because a choice
// bends the path and leaves the function alone.
pub data Line {
  arc: Arc = :above,
  is_reversed: Bool = false,
  choices: [Choice; most_of_a_kind] = [:unset; most_of_a_kind],
}

pub fn Line.direction(self) -> Int {
  if @is_reversed { -1 } else { 1 }
}

pub fn Line.reversed(self) -> Line { Line { ..self, is_reversed: not @is_reversed } }

pub fn Line.with_other_arc(self) -> Line {
  Line { ..self, arc: if @arc == :above { :below } else { :above } }
}

// Says that one of the poles that were placed at `at` has this choice.
spec fn Line.is_chosen(self, marks: [Mark], at: Point, choice: Choice) -> Bool {
  any mark in marks {
    mark.at == at and mark.name.kind == :pole and @choices[mark.name.index] == choice
  }
}

// How the poles at one place stand, which act as one.
pub fn Line.standing(self, marks: [Mark], at: Point) -> Standing {
  // Off the axis, no choice counts.
  claim if at.y >= radius { result == :counted(:above) }
  claim if at.y <= -radius { result == :counted(:below) }
  claim if at.y != 0 and -radius < at.y < radius { result == :too_close }

  spec unset = @is_chosen(marks, at, :unset)
  spec plus = @is_chosen(marks, at, :plus)
  spec minus = @is_chosen(marks, at, :minus)
  spec principal = @is_chosen(marks, at, :principal)
  claim if at.y == 0 {
    match result {
      :counted(:above) => plus and not (unset or minus or principal)
      :counted(:below) => minus and not (unset or plus or principal)
      :counted(:on_path) => principal and not (unset or plus or minus)
      :too_close => unset or not (plus or minus or principal)
      :pinched => not unset and ((plus and minus) or (principal and (plus or minus)))
    }
  }

  if at.y >= radius { return :counted(:above) }
  if at.y <= -radius { return :counted(:below) }
  if at.y != 0 { return :too_close }

  stack = marks.filter(mark => mark.at == at and mark.name.kind == :pole)
  chosen = stack.map(mark => @choices[mark.name.index])
  if chosen.is_empty() or chosen.has(:unset) { return :too_close }
  if chosen.all(choice => choice == :plus) { return :counted(:above) }
  if chosen.all(choice => choice == :minus) { return :counted(:below) }
  if chosen.all(choice => choice == :principal) { return :counted(:on_path) }
  :pinched
}

// This is none for poles that are too close, or that pinch the path.
pub fn Line.side(self, marks: [Mark], at: Point) -> Side? {
  if @standing(marks, at) is :counted(side) { side } else { none }
}
