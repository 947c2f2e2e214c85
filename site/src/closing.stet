// The integral along the real line, which is found by closing it with an arc and then taking the
// arc away.
import ./detours { obstacles }
import ./exact { Fraction, Gaussian }
import ./line { Line }
import ./marks { Mark }
import ./quadrature { integrate_line }
import ./ratio { Ratio, Whole }
import ./rational { Pole, Rational }
import ./reading { Closing, Reading, Reasons, Term, Value, Winding, share_of, sum_of, total_of }

// This is d. Far away, f is like 1 / z to this power.
pub fn falloff(marks: [Mark]) -> Int {
  claim result
    == marks.sum(mark => if mark.name.kind == :pole { mark.order } else { 0 })
      - marks.sum(mark => if mark.name.kind == :zero { mark.order } else { 0 })

  -marks.sum(mark => mark.power())
}

// The line makes half a turn counterclockwise around each pole above it, and half a turn clockwise
// around each one below. So this is its value, with no mention of an arc.
pub spec fn line_sum(poles: [Pole], marks: [Mark], along: Line) -> Ratio {
  last = poles.last() else return Ratio.zero()
  line_sum(poles[..poles.size - 1], marks, along)
    .plus(share_of(last, along.direction() * along.level(marks, last.at)))
}

spec fn winding_on_paper(pole: Pole, marks: [Mark], along: Line) -> Winding {
  sign = if along.is_reversed { -1 } else { 1 }
  match (along.standing(marks, pole.at), along.arc) {
    (:counted(:above), :above) => :whole(sign)
    (:counted(:below), :below) => :whole(-sign)
    (:counted(:above), :below) | (:counted(:below), :above) => :whole(0)
    (:counted(:on_path), :above) => :on_path(sign)
    (:counted(:on_path), :below) => :on_path(-sign)
    (:too_close, _) => :too_close
    (:pinched, _) => :pinched
  }
}

spec fn arc_on_paper(marks: [Mark], along: Line) -> Ratio {
  above = Ratio {
    top: Whole { im: if falloff(marks) == 1 { 1 } else { 0 } },
    bottom: Whole { re: 1 },
  }

  if (along.arc == :below) == along.is_reversed { above } else { above.negated() }
}

spec fn is_in_the_way(pole: Pole, marks: [Mark], along: Line) -> Bool {
  along.standing(marks, pole.at) is not :counted(side) or (side == :on_path and pole.order > 1)
}

fn term_for(pole: Pole, marks: [Mark], along: Line) -> Term {
  claim result == Term { pole, winding: winding_on_paper(pole, marks, along) }

  inside = along.direction() * along.arc.turn
  winding: Winding = match along.standing(marks, pole.at) {
    :counted(:on_path) => :on_path(inside)
    :counted(side) => :whole(if side.level == along.arc.turn { inside } else { 0 })
    :too_close => :too_close
    :pinched => :pinched
  }

  Term { pole, winding }
}

fn reasons_against(function: Rational, along: Line) -> Reasons {
  (poles, placed) = (function.poles, function.marks)
  too_close = poles.filter(pole => along.standing(placed, pole.at) == :too_close)
  pinched = poles.filter(pole => along.standing(placed, pole.at) == :pinched)
  too_strong =
    poles.filter(pole => along.standing(placed, pole.at) == :counted(:on_path) and pole.order > 1)
  Reasons {
    too_close: too_close.map(pole => pole.name),
    pinched: pinched.map(pole => pole.name),
    no_principal_value: too_strong.map(pole => pole.name),
    fails_to_fall_off: falloff(placed) <= 0,
  }
}

pub fn read_line(function: Rational, along: Line) -> Reading {
  spec poles = function.poles
  spec placed = function.marks

  claim result.terms
    == poles.map(pole => Term { pole, winding: winding_on_paper(pole, placed, along) })

  // The value is withheld just when there's a reason, and then every reason is given.
  claim (result.value() is none)
    == (falloff(placed) <= 0 or any pole in poles { is_in_the_way(pole, placed, along) })
  claim (result.closing is none) == (result.value() is none)
  claim if result.outcome is :withheld(why) {
    why != Reasons { too_close: [] }
      and why.fails_to_fall_off == (falloff(placed) <= 0)
      and why.too_close == poles
        .filter(pole => along.standing(placed, pole.at) == :too_close)
        .map(pole => pole.name)
      and why.pinched
        == poles.filter(pole => along.standing(placed, pole.at) == :pinched).map(pole => pole.name)
      and why.no_principal_value
        == poles
          .filter(pole => along.standing(placed, pole.at) == :counted(:on_path) and pole.order > 1)
          .map(pole => pole.name)
  }

  // The loop is what the poles add, and the line is the loop minus the arc.
  claim if result.closing is some(closing) and result.outcome is :found(by_residues, by_sampling) {
    closing.whole_loop.ratio().is_same(total_of(result.terms))
      and closing.arc.ratio() == arc_on_paper(placed, along)
      and by_residues.ratio().is_same(closing.whole_loop.ratio().minus(closing.arc.ratio()))
      and identical(
        by_sampling,
        integrate_line(function.factors, obstacles(function, along), along.direction()),
      )
  }

  claim if result.value() is some(value) { value.ratio().is_same(line_sum(poles, placed, along)) }

  terms = function.poles.map(pole => term_for(pole, function.marks, along))
  why = reasons_against(function, along)
  if why != Reasons { too_close: [] } { return Reading { terms, outcome: :withheld(why) } }

  // What the residues add up to is the one step in showing that either arc will do that isn't
  // proved.
  total_residue = if falloff(function.marks) == 1 { 1 } else { 0 }
  around_all = sum_of(function.poles.map(pole => Term { pole, winding: :whole(1) }))
  if not around_all.minus(half_turns(2 * total_residue)).times_pi.is_zero() {
    panic("the residues add up to 1 if d is 1, and to 0 if it's more")
  }

  closing = Closing {
    whole_loop: sum_of(terms),
    arc: half_turns(along.direction() * along.arc.turn * total_residue),
  }

  by_sampling = integrate_line(function.factors, obstacles(function, along), along.direction())
  Reading { terms, outcome: :found(closing.whole_loop.minus(closing.arc), by_sampling), closing }
}

// This is πi times the count.
fn half_turns(count: Int) -> Value {
  Value { times_pi: Fraction { top: Gaussian(0, count), bottom: Gaussian(1) } }
}
