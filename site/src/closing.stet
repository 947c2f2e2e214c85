// The integral along the real line, which is found by closing it with an arc and then taking the
// arc away.
import ./detours { sided_poles }
import ./exact { Fraction, Gaussian }
import ./line { Line }
import ./marks { Mark }
import ./quadrature { integrate_line }
import ./ratio { Ratio, Whole, sameness_carries_over }
import ./rational { Pole, Rational }
import ./reading { Closing, Reading, Reasons, Term, Value, Winding, share_of, sum_of, total_of }

part proofs/closing

// This is d. Far away, f is like 1 / z to this power.
pub fn falloff(marks: [Mark]) -> Int {
  claim result
    == marks.sum(mark => if mark.name.kind == :pole { mark.order } else { 0 })
      - marks.sum(mark => if mark.name.kind == :zero { mark.order } else { 0 })

  -marks.sum(mark => mark.power())
}

// The line makes half a turn counterclockwise around each pole above it, and half a turn clockwise
// around each one below. So this is its value, with no mention of an arc.
pub spec fn line_sum(poles: [Pole], marks: [Mark], along: Line) -> Ratio {
  last = poles.last() else return Ratio.zero()
  others = line_sum(poles[..poles.size - 1], marks, along)
  side = along.side(marks, last.at) else return others
  others.plus(share_of(last, along.direction() * side.level))
}

spec fn winding_on_paper(pole: Pole, marks: [Mark], along: Line) -> Winding {
  sign = if along.is_reversed { -1 } else { 1 }
  match (along.standing(marks, pole.at), along.arc) {
    (:counted(:above), :above) => :whole(sign)
    (:counted(:below), :below) => :whole(-sign)
    (:counted(:above), :below) | (:counted(:below), :above) => :whole(0)
    (:counted(:on_path), :above) => :on_path(sign)
    (:counted(:on_path), :below) => :on_path(-sign)
    (:too_close, _) => :too_close
    (:pinched, _) => :pinched
  }
}

spec fn arc_on_paper(marks: [Mark], along: Line) -> Ratio {
  above = Ratio {
    top: Whole { im: if falloff(marks) == 1 { 1 } else { 0 } },
    bottom: Whole { re: 1 },
  }

  if (along.arc == :below) == along.is_reversed { above } else { above.negated() }
}

spec fn is_in_the_way(pole: Pole, marks: [Mark], along: Line) -> Bool {
  along.standing(marks, pole.at) is not :counted(side) or (side == :on_path and pole.order > 1)
}

fn term_for(pole: Pole, marks: [Mark], along: Line) -> Term {
  claim result == Term { pole, winding: winding_on_paper(pole, marks, along) }

  inside = along.direction() * along.arc.turn
  winding: Winding = match along.standing(marks, pole.at) {
    :counted(:on_path) => :on_path(inside)
    :counted(side) => :whole(if side.level == along.arc.turn { inside } else { 0 })
    :too_close => :too_close
    :pinched => :pinched
  }

  Term { pole, winding }
}

fn reasons_against(function: Rational, along: Line) -> Reasons {
  (poles, placed) = (function.poles, function.marks)
  too_close = poles.filter(pole => along.standing(placed, pole.at) == :too_close)
  pinched = poles.filter(pole => along.standing(placed, pole.at) == :pinched)
  too_strong =
    poles.filter(pole => along.standing(placed, pole.at) == :counted(:on_path) and pole.order > 1)
  Reasons {
    too_close: too_close.map(pole => pole.name),
    pinched: pinched.map(pole => pole.name),
    no_principal_value: too_strong.map(pole => pole.name),
    fails_to_fall_off: falloff(placed) <= 0,
  }
}

pub fn read_line(function: Rational, along: Line) -> Reading {
  spec poles = function.poles
  spec placed = function.marks

  claim result.terms
    == poles.map(pole => Term { pole, winding: winding_on_paper(pole, placed, along) })

  // The value is withheld just when there's a reason, and then every reason is given.
  claim (result.value() is none)
    == (falloff(placed) <= 0 or any pole in poles { is_in_the_way(pole, placed, along) })
  claim (result.closing is none) == (result.value() is none)
  claim if result.outcome is :withheld(why) {
    why != Reasons {}
      and why.fails_to_fall_off == (falloff(placed) <= 0)
      and why.too_close == poles
        .filter(pole => along.standing(placed, pole.at) == :too_close)
        .map(pole => pole.name)
      and why.pinched
        == poles.filter(pole => along.standing(placed, pole.at) == :pinched).map(pole => pole.name)
      and why.no_principal_value
        == poles
          .filter(pole => along.standing(placed, pole.at) == :counted(:on_path) and pole.order > 1)
          .map(pole => pole.name)
  }

  // The loop is what the poles add, and the line is the loop minus the arc.
  claim if result.closing is some(closing) and result.outcome is :found(by_residues, by_sampling) {
    closing.whole_loop.ratio().is_same(total_of(result.terms))
      and closing.arc.ratio() == arc_on_paper(placed, along)
      and by_residues.ratio().is_same(closing.whole_loop.ratio().minus(closing.arc.ratio()))
      and identical(
        by_sampling,
        integrate_line(function.factors, sided_poles(function, along), along.direction()),
      )
  }

  claim if result.value() is some(value) { value.ratio().is_same(line_sum(poles, placed, along)) }

  terms = function.poles.map(pole => term_for(pole, function.marks, along))
  why = reasons_against(function, along)
  if not why.is_empty() { return Reading { terms, outcome: :withheld(why) } }

  closing = closing_for(function, terms, along)
  by_residues = closing.whole_loop.minus(closing.arc)
  proof sameness_carries_over(
    by_residues.ratio(),
    closing.whole_loop.ratio().minus(closing.arc.ratio()),
    line_sum(poles, placed, along),
  )

  by_sampling = integrate_line(function.factors, sided_poles(function, along), along.direction())
  Reading { terms, outcome: :found(by_residues, by_sampling), closing }
}

fn closing_for(function: Rational, terms: [Term], along: Line) -> Closing {
  spec poles = function.poles
  spec placed = function.marks

  proved require are_terms(terms, poles, placed, along)
  proved require every pole in poles { not is_in_the_way(pole, placed, along) }

  claim result.whole_loop.ratio().is_same(total_of(terms))
  claim result.arc.ratio() == arc_on_paper(placed, along)
  claim result.whole_loop.ratio().minus(result.arc.ratio()).is_same(line_sum(poles, placed, along))

  // The arc makes half a turn around every pole, in this direction.
  turn = along.direction() * along.arc.turn
  residue_total = checked_residue_total(function)
  closing = Closing { whole_loop: sum_of(terms), arc: pi_i_times(turn * residue_total) }
  proof the_loop_is_the_line_and_half_a_turn(terms, once_around(poles), poles, placed, along)
  proof the_loop_minus_the_arc_is_the_line(
    closing.whole_loop.ratio(),
    total_of(terms),
    line_sum(poles, placed, along),
    turn,
    total_of(once_around(poles)),
    residue_total,
  )

  closing
}

// The residues of all the poles add up to 1 if d is 1, and to 0 if it's more. Either arc gives the
// same line only because of this theorem, which is checked here but not proved.
fn checked_residue_total(function: Rational) -> Int {
  claim result == if falloff(function.marks) == 1 { 1 } else { 0 }
  claim total_of(once_around(function.poles)).is_same(times_i(2 * result))

  total = if falloff(function.marks) == 1 { 1 } else { 0 }
  circled = once_around(function.poles)
  around_all = sum_of(circled)
  excess = around_all.minus(pi_i_times(2 * total))
  if not excess.times_pi.is_zero() {
    panic("the residues add up to 1 if d is 1, and to 0 if it's more")
  }

  proof no_difference_means_the_same(around_all.ratio(), times_i(2 * total), excess.ratio())
  proof sameness_carries_over(total_of(circled), around_all.ratio(), times_i(2 * total))
  total
}

// The terms of a path that goes once around all these poles.
fn once_around(poles: [Pole]) -> List<Term> { poles.map(pole => Term { pole, winding: :whole(1) }) }

fn pi_i_times(count: Int) -> Value {
  Value { times_pi: Fraction { top: Gaussian(0, count), bottom: Gaussian(1) } }
}

pub proof fn either_arc_gives_the_same_line(function: Rational, along: Line) {
  claim if read_line(function, along) returns one
      and read_line(function, along.with_other_arc()) returns other {
    match (one.value(), other.value()) {
      (some(here), some(there)) => here.ratio().is_same(there.ratio())
      (none, none) => true
      else => false
    }
  }

  the_sum_ignores_the_arc(function.poles, function.marks, along)
  if read_line(function, along).value() is some(here)
      and read_line(function, along.with_other_arc()).value() is some(there) {
    sameness_carries_over(
      here.ratio(),
      line_sum(function.poles, function.marks, along),
      there.ratio(),
    )
  }
}

spec fn negated(winding: Winding) -> Winding {
  match winding {
    :whole(count) => :whole(-count)
    :on_path(inside) => :on_path(-inside)
    :too_close | :pinched => winding
  }
}

pub proof fn reversing_the_line_negates_the_reading(function: Rational, along: Line) {
  claim if read_line(function, along) returns forward
      and read_line(function, along.reversed()) returns backward {
    (backward.value() is none) == (forward.value() is none)
      and every i, term in forward.terms { backward.terms[i].winding == negated(term.winding) }
  }

  claim if read_line(function, along).value() is some(there)
      and read_line(function, along.reversed()).value() is some(back) {
    back.ratio().is_same(there.ratio().negated())
  }

  claim if read_line(function, along) returns forward
      and read_line(function, along.reversed()) returns backward
      and forward.closing is some(there)
      and backward.closing is some(back) {
    back.whole_loop.ratio().is_same(there.whole_loop.ratio().negated())
      and back.arc.ratio() == there.arc.ratio().negated()
  }

  if read_line(function, along) returns forward
      and read_line(function, along.reversed()) returns backward {
    reversing_negates_the_sums(forward.terms, backward.terms, function.poles, function.marks, along)
    if forward.value() is some(there) and backward.value() is some(back) {
      sameness_carries_over(
        back.ratio(),
        line_sum(function.poles, function.marks, along).negated(),
        there.ratio().negated(),
      )
    }

    if forward.closing is some(there) and backward.closing is some(back) {
      sameness_carries_over(
        back.whole_loop.ratio(),
        total_of(forward.terms).negated(),
        there.whole_loop.ratio().negated(),
      )
    }
  }
}
