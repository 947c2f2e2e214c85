// All that the page reports about one function and one path.
import math { pi }

import ./clearance { direction_makes_no_difference, grazes }
import ./complex { Complex }
import ./contour { Contour }
import ./exact { Fraction, Gaussian }
import ./grid { Point }
import ./marks { names_at, net_order }
import ./quadrature { Integral, integrate }
import ./ratio { Ratio, Whole, a_running_sum_stays_the_same, sameness_carries_over }
import ./rational { Pole, Rational }
import ./winding { reversing_negates, turns, winding_number }

part proofs/reading

// A pole has no winding number while the path is too close to it. On the real line it can also be
// pinched, or be on the path, with the winding number that it would have inside.
pub type Winding = whole(Int) | too_close | pinched | on_path(inside: Int)

// One pole's part in the sum.
pub data Term { pole: Pole, winding: Winding }

// An enclosed pole counts toward the value, as one that's on the path does by half. A blamed one is
// a reason for withholding it.
pub type Role = outside | enclosed | blamed

// Every value of the integral is an exact multiple of π.
pub data Value { times_pi: Fraction }

// Why there's no value. The lists name poles, and all but the first reason are the real line's.
pub data Reasons {
  too_close: List<Text> = [],
  pinched: List<Text> = [],
  no_principal_value: List<Text> = [],
  fails_to_fall_off: Bool = false,
}

pub fn Reasons.is_empty(self) -> Bool { self == Reasons {} }

pub type Outcome = withheld(Reasons) | found(by_residues: Value, by_sampling: Integral)

// The real line's value is the first of these minus the second.
pub data Closing { whole_loop: Value, arc: Value }

pub data Reading { terms: List<Term>, outcome: Outcome, closing: Closing? = none }

// In a claim, a value is a Ratio, with its factor of π left out.
pub spec fn Value.ratio(self) -> Ratio { @times_pi.ratio() }

// Each half turn around a pole adds πi times its residue.
pub spec fn share_of(pole: Pole, half_turns: Int) -> Ratio {
  pole.residue.ratio().times(Whole { im: half_turns })
}

// The integral, by the residue theorem.
pub spec fn residue_sum(poles: [Pole], path: [Point]) -> Ratio {
  last = poles.last() else return Ratio.zero()
  residue_sum(poles[..poles.size - 1], path).plus(share_of(last, 2 * turns(path, last.at)))
}

pub fn Value.rounded(self) -> Complex { @times_pi.rounded() * pi }

pub fn Value.minus(self, other: Value) -> Value {
  claim result.ratio().is_same(@ratio().minus(other.ratio()))

  Value { times_pi: @times_pi.minus(other.times_pi) }
}

pub fn contribution(pole: Pole, half_turns: Int) -> Value {
  claim result.ratio() == share_of(pole, half_turns)

  Value { times_pi: pole.residue.times(Gaussian(0, half_turns)) }
}

// This is none for a pole that keeps the integral from having a value.
pub fn Term.half_turns(self) -> Int? {
  match @winding {
    :whole(count) => 2 * count
    :on_path(inside) if @pole.order == 1 => inside
    else => none
  }
}

pub fn Term.role(self) -> Role {
  match @half_turns() {
    some(0) => :outside
    some(_) => :enclosed
    none => :blamed
  }
}

pub fn Term.adds(self) -> Value? { contribution(@pole, try @half_turns()) }

fn term_for(pole: Pole, path: [Point]) -> Term {
  if grazes(path, pole.at) { return Term { pole, winding: :too_close } }
  Term { pole, winding: :whole(winding_number(path, pole.at)) }
}

pub fn Reading.new(function: Rational, path: [Point]) -> Reading {
  // Every pole is listed, with its winding number unless the path is too close to it.
  claim result.terms.size == function.poles.size
  claim every i, term in result.terms {
    term.pole == function.poles[i]
      and if grazes(path, term.pole.at) {
        term.winding == :too_close
      } else {
        term.winding == :whole(turns(path, term.pole.at))
      }
  }

  // There's never a value while the path is too close to a pole, and that pole is named.
  claim every at: Point {
    if net_order(function.marks, at) < 0 and grazes(path, at) {
      result.outcome is :withheld(why) and why.too_close.has(names_at(function.marks, at, :pole))
    }
  }

  // The value is withheld for no other reason, and no other pole is blamed.
  claim (result.value() is none) == any pole in function.poles { grazes(path, pole.at) }
  claim if result.outcome is :withheld(why) {
    why == Reasons { too_close: why.too_close }
      and not why.too_close.is_empty()
      and every name in why.too_close {
        any pole in function.poles { pole.name == name and grazes(path, pole.at) }
      }
  }

  // One value is the sum of 2πi × winding × residue, and the other is sampled along the same path.
  claim if result.outcome is :found(by_residues, by_sampling) {
    by_residues.ratio().is_same(residue_sum(function.poles, path))
      and identical(by_sampling, integrate(function.factors, path))
  }

  terms = function.poles.map(pole => term_for(pole, path))
  too_close = terms.filter(term => term.winding == :too_close).map(term => term.pole.name)
  if not too_close.is_empty() {
    return Reading { terms, outcome: :withheld(Reasons { too_close }) }
  }

  proof terms_add_up_to_residue_sum(terms, function.poles, path)
  Reading { terms, outcome: :found(sum_of(terms), integrate(function.factors, path)) }
}

pub spec fn total_of(terms: [Term]) -> Ratio {
  last = terms.last() else return Ratio.zero()
  total_of(terms[..terms.size - 1]).plus(share_of(last.pole, last.half_turns() else 0))
}

pub fn sum_of(terms: [Term]) -> Value {
  claim result.ratio().is_same(total_of(terms))

  var times_pi = Fraction.zero()
  for i, term in terms {
    // It's the same number as the sum on paper, though not always the same fraction.
    invariant times_pi.ratio().is_same(total_of(terms[..i]))

    count = term.half_turns() else panic("a sum needs every winding number")
    spec so_far = times_pi.ratio()
    times_pi = times_pi.plus(contribution(term.pole, count).times_pi)
    proof a_running_sum_stays_the_same(
      so_far,
      total_of(terms[..i]),
      share_of(term.pole, count),
      times_pi.ratio(),
    )
  }

  Value { times_pi }
}

pub fn Reading.value(self) -> Value? {
  if @outcome is :found(value, _) { value } else { none }
}

pub proof fn reversing_the_contour_negates_every_winding(curve: Contour, pole: Point) {
  claim turns(curve.reversed().path(), pole) == -turns(curve.path(), pole)

  reversing_negates(curve.path(), pole)
}

pub proof fn reversing_the_contour_negates_the_reading(function: Rational, curve: Contour) {
  spec forward = Reading(function, curve.path())
  spec backward = Reading(function, curve.reversed().path())

  // The same poles are too close, and each of the others has the opposite winding number.
  claim every i, term in forward.terms {
    if term.winding is :whole(count) {
      backward.terms[i].winding is :whole(opposite) and opposite == -count
    } else {
      backward.terms[i].winding == :too_close
    }
  }

  claim (backward.value() is none) == (forward.value() is none)
  claim if forward.value() is some(there) and backward.value() is some(back) {
    back.ratio().is_same(there.ratio().negated())
  }

  path = curve.path()
  prove every pole in function.poles {
    grazes(path.reversed(), pole.at) == grazes(path, pole.at)
      and turns(path.reversed(), pole.at) == -turns(path, pole.at)
  } by {
    direction_makes_no_difference(path, pole.at)
    reversing_negates(path, pole.at)
  }

  reversing_negates_the_sum(function.poles, path)
  if forward.value() is some(there) and backward.value() is some(back) {
    sameness_carries_over(
      back.ratio(),
      residue_sum(function.poles, path).negated(),
      there.ratio().negated(),
    )
  }
}

// However the path is bent, the value stays put until it winds differently around some pole.
pub proof fn bending_the_path_keeps_the_value(function: Rational, path: [Point], bent: [Point]) {
  require every pole in function.poles { turns(bent, pole.at) == turns(path, pole.at) }
  claim if Reading(function, path).value() is some(before)
      and Reading(function, bent).value() is some(after) {
    after.ratio().is_same(before.ratio())
  }

  same_windings_give_the_same_sum(function.poles, path, bent)
  if Reading(function, path).value() is some(before)
      and Reading(function, bent).value() is some(after) {
    sameness_carries_over(after.ratio(), residue_sum(function.poles, path), before.ratio())
  }
}

pub proof fn a_path_around_no_pole_gives_zero(function: Rational, path: [Point]) {
  require every pole in function.poles { turns(path, pole.at) == 0 and not grazes(path, pole.at) }
  claim Reading(function, path).value() is some(value) and value.times_pi.is_zero()

  no_windings_give_zero(function.poles, path)
  if Reading(function, path).value() is some(value) {
    sameness_carries_over(value.ratio(), residue_sum(function.poles, path), Ratio.zero())
  }
}
