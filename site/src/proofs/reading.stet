part of reading

proof fn terms_add_up_to_residue_sum(terms: [Term], poles: [Pole], path: [Point]) {
  require terms.size == poles.size
  require every i, term in terms {
    term.pole == poles[i] and term.winding == :whole(turns(path, term.pole.at))
  }

  claim total_of(terms) == residue_sum(poles, path)

  if not terms.is_empty() {
    terms_add_up_to_residue_sum(terms[..terms.size - 1], poles[..poles.size - 1], path)
  }
}

proof fn reversing_negates_the_sum(poles: [Pole], path: [Point]) {
  claim residue_sum(poles, path.reversed()) == residue_sum(poles, path).negated()

  if poles.last() is some(last) {
    reversing_negates_the_sum(poles[..poles.size - 1], path)
    reversing_negates(path, last.at)
  }
}

proof fn same_windings_give_the_same_sum(poles: [Pole], path: [Point], bent: [Point]) {
  require every pole in poles { turns(bent, pole.at) == turns(path, pole.at) }
  claim residue_sum(poles, bent) == residue_sum(poles, path)

  if not poles.is_empty() {
    same_windings_give_the_same_sum(poles[..poles.size - 1], path, bent)
  }
}

proof fn no_windings_give_zero(poles: [Pole], path: [Point]) {
  require every pole in poles { turns(path, pole.at) == 0 }
  claim residue_sum(poles, path).top.is_zero()

  if not poles.is_empty() { no_windings_give_zero(poles[..poles.size - 1], path) }
}
