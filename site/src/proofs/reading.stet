part of reading

spec fn total_of(terms: [Term]) -> Ratio {
  last = terms.last() else return Ratio.zero()
  total_of(terms[..terms.size - 1]).plus(share_of(last.pole, last.winding else 0))
}

proof fn terms_add_up_to_residue_sum(terms: [Term], poles: [Pole], path: [Point]) {
  require terms.size == poles.size
  require every i, term in terms {
    term.pole == poles[i] and term.winding == turns(path, term.pole.at)
  }

  claim total_of(terms) == residue_sum(poles, path)

  if not terms.is_empty() {
    terms_add_up_to_residue_sum(terms[..terms.size - 1], poles[..poles.size - 1], path)
  }
}
