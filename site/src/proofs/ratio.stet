part of ratio

pub proof fn product_is_not_zero(a: Whole, b: Whole) {
  require not a.is_zero() and not b.is_zero()
  claim not a.times(b).is_zero()
}

proof fn a_common_factor_cancels(a: Whole, b: Whole, factor: Whole) {
  require a.times(factor) == b.times(factor) and not factor.is_zero()
  claim a == b
}

proof fn factors_swap(a: Whole, b: Whole, c: Whole) {
  claim a.times(b).times(c) == a.times(c).times(b)
}

pub proof fn sameness_carries_over(a: Ratio, b: Ratio, c: Ratio) {
  require a.is_same(b) and b.is_same(c)
  claim a.is_same(c)

  factors_swap(b.top, a.bottom, c.bottom)
  a_common_factor_cancels(a.top.times(c.bottom), c.top.times(a.bottom), b.bottom)
}

pub proof fn same_terms_have_the_same_sum(a: Ratio, b: Ratio, c: Ratio, d: Ratio) {
  require a.is_same(c) and b.is_same(d)
  claim a.plus(b).is_same(c.plus(d))

  product_is_not_zero(a.bottom, b.bottom)
}

pub proof fn a_running_sum_stays_the_same(so_far: Ratio, model: Ratio, term: Ratio, next: Ratio) {
  require so_far.is_same(model) and term.is_number() and next.is_same(so_far.plus(term))
  claim next.is_same(model.plus(term))

  sameness_carries_over(next, so_far.plus(term), model.plus(term))
}

proof fn terms_regroup(a: Ratio, b: Ratio, c: Ratio) {
  claim a.plus(b).plus(c) == a.plus(b.plus(c))
}

proof fn middle_terms_swap(a: Ratio, b: Ratio, c: Ratio, d: Ratio) {
  claim a.plus(b).plus(c.plus(d)) == a.plus(c).plus(b.plus(d))

  terms_regroup(b, c, d)
  terms_regroup(c, b, d)
}

pub proof fn differences_add_up(a: Ratio, b: Ratio, c: Ratio, d: Ratio) {
  claim a.minus(b).plus(c.minus(d)) == a.plus(c).minus(b.plus(d))

  middle_terms_swap(a, b.negated(), c, d.negated())
}

pub proof fn adding_zero_changes_nothing(a: Ratio, zero: Ratio) {
  require a.is_number() and zero.is_number() and zero.top.is_zero()
  claim a.is_same(a.plus(zero))
}

pub proof fn only_zero_is_the_same_as_zero(a: Ratio, b: Ratio) {
  require a.is_same(b)
  claim a.top.is_zero() == b.top.is_zero()
}
