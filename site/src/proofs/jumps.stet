part of jumps

spec fn Snapshot.sum(self, poles: [Pole]) -> Ratio { @course.sum(poles, @function.marks) }

// If `change` takes one sum to another, it still does once all three have a pole's share.
proof fn one_more_pole(change: Ratio, before: Ratio, after: Ratio, pole: Pole, from: Int, to: Int) {
  spec difference = after.plus(share_of(pole, to)).minus(before.plus(share_of(pole, from)))

  require change.is_same(after.minus(before))

  claim change.plus(share_of(pole, to - from)).is_same(difference)
  claim if from == to { change.is_same(difference) }

  (gained, lost, net) = (share_of(pole, to), share_of(pole, from), share_of(pole, to - from))
  ratio.same_terms_have_the_same_sum(change, net, after.minus(before), gained.minus(lost))
  ratio.differences_add_up(after, before, gained, lost)
  if from == to {
    ratio.adding_zero_changes_nothing(change, net)
    ratio.sameness_carries_over(change, change.plus(net), difference)
  }
}

proof fn the_last_pole_has_the_last_jump(
  jumps: [Jump],
  others: [Pole],
  last: Pole,
  from: Position,
  to: Position,
  before: Snapshot,
  after: Snapshot,
) {
  spec gained = to.level() - from.level()

  require are_crossings(jumps, others + [last], before, after)
  require before.position_at(last.at) == from and after.position_at(last.at) == to

  claim if from == to {
    are_crossings(jumps, others, before, after)
  } else {
    not jumps.is_empty()
      and are_crossings(jumps[..jumps.size - 1], others, before, after)
      and total_change(jumps) == total_change(jumps[..jumps.size - 1])
        .plus(share_of(last, after.course.half_turns_per_level() * gained))
  }
}

proof fn crossings_add_up(jumps: [Jump], poles: [Pole], before: Snapshot, after: Snapshot) {
  require before.course.half_turns_per_level() == after.course.half_turns_per_level()
  require before.course.has_position_for_all(poles, before.function.marks)
  require are_crossings(jumps, poles, before, after)
  claim total_change(jumps).is_same(after.sum(poles).minus(before.sum(poles)))
  decreases poles.size

  if poles.last() is some(last)
      and before.position_at(last.at) is some(from)
      and after.position_at(last.at) is some(to) {
    others = poles[..poles.size - 1]
    earlier = if from == to { jumps } else { jumps[..jumps.size - 1] }
    the_last_pole_has_the_last_jump(jumps, others, last, from, to, before, after)
    crossings_add_up(earlier, others, before, after)
    one_more_pole(
      total_change(earlier),
      before.sum(others),
      after.sum(others),
      last,
      after.course.half_turns_per_level() * from.level(),
      after.course.half_turns_per_level() * to.level(),
    )
  }
}

proof fn crossings_explain_the_change(jumps: [Jump], before: Snapshot, after: Snapshot) {
  spec poles = after.function.poles

  require before.function.marks == after.function.marks
  require before.course.half_turns_per_level() == after.course.half_turns_per_level()
  require are_crossings(jumps, poles, before, after)

  claim total_change(jumps).is_same(after.value.ratio().minus(before.value.ratio()))

  (from, to) = (before.sum(poles), after.sum(poles))
  (was, now) = (before.value.ratio(), after.value.ratio())
  prove before.function.poles == poles
  crossings_add_up(jumps, poles, before, after)
  ratio.same_terms_have_the_same_sum(to, from.negated(), now, was.negated())
  ratio.sameness_carries_over(total_change(jumps), to.minus(from), now.minus(was))
}
