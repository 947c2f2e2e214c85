// A rational function, with all that can be known about it before there's a path.
import ./exact { Fraction }
import ./grid { Point }
import ./marks { Factors, Mark, names_at, net_order }
import ./residue { residue_at }

pub data Pole { name: Text, at: Point, order: Int, residue: Fraction }

pub type Rational {
  pub readonly marks: List<Mark>,
  pub readonly factors: Factors,
  pub readonly poles: List<Pole>,
}
  // The formula, the residues and the sampling all use the function that was placed.
  claim every at: Point {
    @factors.get(at) == if net_order(@marks, at) == 0 { none } else { some(net_order(@marks, at)) }
  }
  claim every pole in @poles { pole.residue == residue_at(@factors, pole.at) }
  // It has a pole just where the poles that were placed outnumber the zeros.
  claim every pole in @poles { pole.order == -net_order(@marks, pole.at) and pole.order > 0 }
  claim every at: Point {
    if net_order(@marks, at) < 0 {
      any pole in @poles { pole.at == at }
    }
  }
  claim every pole in @poles { pole.name == names_at(@marks, pole.at, :pole) }
  // No pole is counted twice.
  claim every i in 0..@poles.size {
    every j in 0..i { @poles[i].at != @poles[j].at }
  }

pub fn Rational.new(placed: [Mark]) -> Rational {
  claim result.marks == placed

  factors = marks.factors(placed)
  var poles = List<Pole>()
  for at, power in factors {
    invariant every pole in poles { not _rest.has(pole.at) }

    if power > 0 { continue }
    name = names_at(placed, at, :pole)
    poles.push(Pole { name, at, order: -power, residue: residue_at(factors, at) })
  }

  Rational { marks: placed, factors, poles }
}
