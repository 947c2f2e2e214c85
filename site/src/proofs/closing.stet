part of closing

proof fn the_sum_ignores_the_arc(poles: [Pole], marks: [Mark], along: Line) {
  claim line_sum(poles, marks, along.with_other_arc()) == line_sum(poles, marks, along)

  if not poles.is_empty() {
    the_sum_ignores_the_arc(poles[..poles.size - 1], marks, along)
  }
}

spec fn are_terms(terms: [Term], poles: [Pole], marks: [Mark], along: Line) -> Bool {
  terms.size == poles.size and every i, term in terms {
    term.pole == poles[i] and term.winding == winding_on_paper(poles[i], marks, along)
  }
}

proof fn reversing_negates_the_sums(
  forward: [Term],
  backward: [Term],
  poles: [Pole],
  marks: [Mark],
  along: Line,
) {
  require are_terms(forward, poles, marks, along)
  require are_terms(backward, poles, marks, along.reversed())

  claim line_sum(poles, marks, along.reversed()) == line_sum(poles, marks, along).negated()
  claim total_of(backward) == total_of(forward).negated()

  if not poles.is_empty() {
    last = poles.size - 1
    reversing_negates_the_sums(forward[..last], backward[..last], poles[..last], marks, along)
  }
}

// Says that three fractions have one denominator, and that the first is the second plus `turn`
// halves of the third.
spec fn is_made_of(closed: Ratio, straight: Ratio, turn: Int, around_all: Ratio) -> Bool {
  closed.bottom == straight.bottom
    and closed.bottom == around_all.bottom
    and closed.top.times(Whole { re: 2 })
      == straight.top.times(Whole { re: 2 }).plus(around_all.top.times(Whole { re: turn }))
}

proof fn parts_add_up(
  closed: Ratio,
  straight: Ratio,
  turn: Int,
  around_all: Ratio,
  pole: Pole,
  count: Int,
) {
  require is_made_of(closed, straight, turn, around_all) and (turn == 1 or turn == -1)
  claim is_made_of(
    closed.plus(share_of(pole, count + turn)),
    straight.plus(share_of(pole, count)),
    turn,
    around_all.plus(share_of(pole, 2)),
  )
}

// The arc makes half a turn around every pole.
proof fn the_loop_is_the_line_and_half_a_turn(
  terms: [Term],
  circled: [Term],
  poles: [Pole],
  marks: [Mark],
  along: Line,
) {
  spec turn = along.direction() * along.arc.turn

  require are_terms(terms, poles, marks, along)
  require every pole in poles { not is_in_the_way(pole, marks, along) and pole.order > 0 }
  require circled.size == poles.size
  require every i, term in circled { term.pole == poles[i] and term.winding == :whole(1) }

  claim is_made_of(total_of(terms), line_sum(poles, marks, along), turn, total_of(circled))

  if poles.last() is some(pole) and along.side(marks, pole.at) is some(side) {
    last = poles.size - 1
    count = along.direction() * side.level
    the_loop_is_the_line_and_half_a_turn(
      terms[..last],
      circled[..last],
      poles[..last],
      marks,
      along,
    )
    prove terms[last].half_turns() == count + turn
    parts_add_up(
      total_of(terms[..last]),
      line_sum(poles[..last], marks, along),
      turn,
      total_of(circled[..last]),
      pole,
      count,
    )
  }
}

spec fn times_i(count: Int) -> Ratio { Ratio { top: Whole { im: count }, bottom: Whole { re: 1 } } }

proof fn the_arc_comes_off(
  closed: Ratio,
  straight: Ratio,
  turn: Int,
  around_all: Ratio,
  residue_total: Int,
) {
  require is_made_of(closed, straight, turn, around_all)
    and around_all.is_same(times_i(2 * residue_total))
  require (turn == 1 or turn == -1) and (residue_total == 0 or residue_total == 1)
  claim closed.minus(times_i(turn * residue_total)).is_same(straight)
}

proof fn no_difference_means_the_same(a: Ratio, b: Ratio, difference: Ratio) {
  require a.is_number()
    and b.is_number()
    and difference.is_same(a.minus(b))
    and difference.top.is_zero()
  claim a.is_same(b)

  ratio.only_zero_is_the_same_as_zero(difference, a.minus(b))
}

proof fn the_loop_minus_the_arc_is_the_line(
  whole_loop: Ratio,
  closed: Ratio,
  straight: Ratio,
  turn: Int,
  around_all: Ratio,
  residue_total: Int,
) {
  spec arc = times_i(turn * residue_total)

  require is_made_of(closed, straight, turn, around_all)
    and around_all.is_same(times_i(2 * residue_total))
  require (turn == 1 or turn == -1) and (residue_total == 0 or residue_total == 1)
  require whole_loop.is_same(closed)

  claim whole_loop.minus(arc).is_same(straight)

  // On paper, the loop minus the arc is the line.
  the_arc_comes_off(closed, straight, turn, around_all, residue_total)

  // The loop that's worked out is the same number, so the same goes for it.
  ratio.same_terms_have_the_same_sum(whole_loop, arc.negated(), closed, arc.negated())

  // Those two together give the claim.
  sameness_carries_over(whole_loop.minus(arc), closed.minus(arc), straight)
}
