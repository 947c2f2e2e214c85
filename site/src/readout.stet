// The integral, and its value by each of the two methods.
import ./bench
import ./clearance
import ./grid { steps_per_unit }
import ./notation
import ./quadrature { Integral }
import ./reading { Value }
import ./wording

const compared_digits = 7

pub view Readout() {
  <section class="panel readout" aria-label="The integral">
    <div class="equation">
      <Formula/>
      if bench.reading.value() is some(total) {
        <output class="value">"= {notation.briefly(total)}"</output>
      } else {
        <output class="value withheld">"withheld"</output>
      }
    </div>
    <div class="detail">
      match bench.reading.outcome {
        :found(by_residues, by_sampling) => <Comparison
          by_residues={by_residues}
          by_sampling={by_sampling}
        />
        :withheld(why) => <Warning names={why.too_close}/>
      }
    </div>
  </section>
}

view Formula() {
  live above = notation.numerator(bench.function.factors)
  live below = notation.denominator(bench.function.factors)

  <div class="formula">
    <span class="sign">"∮"</span>
    <div class="fraction">
      <div class="above"><Product factors={@above}/></div>
      if not @below.is_empty() {
        <span class="sr-only">"over"</span>
        <div class="below"><Product factors={@below}/></div>
      }
    </div>
    <span>"dz"</span>
  </div>
}

view Product(factors: [Text]) {
  if factors.is_empty() { "1" }
  for factor in factors { <span>{factor}</span> }
}

view Comparison(by_residues: Value, by_sampling: Integral) {
  live sum = by_residues.rounded()
  live verdict = wording.compare(@sum, by_sampling)

  <dl>
    <dt>"Adding up residues"</dt>
    <dd>{notation.decimal(@sum, digits: compared_digits)}</dd>
    <dt>"Integrating numerically"</dt>
    <dd>{notation.decimal(by_sampling.without_noise(), digits: compared_digits)}</dd>
  </dl>
  <p class="verdict" class.agreed={@verdict.is_agreed}>{@verdict.sentence}</p>
}

view Warning(names: [Text]) {
  live distance = F64(clearance.radius) / F64(steps_per_unit)

  <div class="too-close" role="alert">
    <strong>"The path is too close to {wording.poles(names)}."</strong>
    <p>"The function blows up there. Keep at least {@distance} away, and the value comes back."</p>
  </div>
}
