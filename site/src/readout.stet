// The integral, and its value by each of the two methods.
import ./bench
import ./clearance
import ./closing { falloff }
import ./grid { in_units }
import ./notation
import ./quadrature { Integral }
import ./reading { Reasons, Value }
import ./wording

const compared_digits = 7

pub view Readout() {
  <section class="panel readout" aria-label="The integral">
    <div class="equation">
      <Formula/>
      if bench.reading.value() is some(total) {
        <output class="value">"= {notation.briefly(total)}"</output>
      } else {
        <output class="value withheld">"withheld"</output>
      }
    </div>
    if bench.is_on_line { <Amounts/> }
    <div class="detail">
      match bench.reading.outcome {
        :found(by_residues, by_sampling) => <Comparison
          by_residues={by_residues}
          by_sampling={by_sampling}
        />
        :withheld(why) => <Warnings why={why}/>
      }
    </div>
  </section>
}

view Formula() {
  live above = notation.numerator(bench.function.factors)
  live below = notation.denominator(bench.function.factors)

  <div class="formula">
    if bench.reading.terms.any(term => term.winding is :on_path(_)) {
      <abbr class="principal" title="Principal value">"PV"</abbr>
    }
    if bench.is_on_line { <Limits/> } else { <span class="sign">"∮"</span> }
    <div class="fraction">
      <div class="above"><Product factors={@above}/></div>
      if not @below.is_empty() {
        <span class="sr-only">"over"</span>
        <div class="below"><Product factors={@below}/></div>
      }
    </div>
    <span>"dz"</span>
  </div>
}

view Limits() {
  live is_reversed = bench.scene.line.is_reversed

  <span class="sign">"∫"</span>
  <span class="limits">
    <span class="sr-only">"from"</span>
    <span>
      if @is_reversed { "∞" } else { "−∞" }
    </span>
    <span class="sr-only">"to"</span>
    <span>
      if @is_reversed { "−∞" } else { "∞" }
    </span>
  </span>
}

view Amounts() {
  live parts = bench.reading.closing

  <div class="amounts">
    <Amount label="Loop, from residues" amount={@parts?.whole_loop}/>
    <Amount label="Arc" amount={@parts?.arc}/>
    <Amount label="Line = loop − arc" amount={bench.reading.value()}/>
  </div>
  if @parts is not none and falloff(bench.scene.marks) == 1 {
    <p class="note">
      "f falls off only like 1/z, so the line needs symmetric limits: ±L, as L grows."
    </p>
  }
}

view Amount(label: Str, amount: Value?) {
  <div><small>{label}</small><b>{amount.map(notation.briefly) else "withheld"}</b></div>
}

view Product(factors: [Text]) {
  if factors.is_empty() { "1" }
  for factor in factors { <span>{factor}</span> }
}

view Comparison(by_residues: Value, by_sampling: Integral) {
  live sum = by_residues.rounded()
  live verdict = wording.compare(@sum, by_sampling)

  <dl>
    <dt>
      if bench.is_on_line { "The loop minus the arc" } else { "Adding up residues" }
    </dt>
    <dd>{notation.decimal(@sum, digits: compared_digits)}</dd>
    <dt>"Integrating numerically"</dt>
    <dd>{notation.decimal(by_sampling.without_noise(), digits: compared_digits)}</dd>
  </dl>
  <p class="verdict" class.agreed={@verdict.is_agreed}>{@verdict.sentence}</p>
}

view Warnings(why: Reasons) {
  live distance = in_units(F64(clearance.radius))

  <div class="warnings" role="alert">
    if not why.too_close.is_empty() {
      <strong>"The path is too close to {wording.poles(why.too_close)}."</strong>
      <p>
        "The function blows up there. Keep at least {@distance} away, "
        if bench.is_on_line {
          "or put each pole exactly on the axis and choose how to pass it."
        } else {
          "and the value comes back."
        }
      </p>
    }
    if not why.pinched.is_empty() {
      <strong>"Poles {wording.listed(why.pinched)} pinch the path."</strong>
      <p>"Poles at one place leave no room between them, so they need the same choice."</p>
    }
    if not why.no_principal_value.is_empty() {
      <strong>"There’s no principal value at {wording.poles(why.no_principal_value)}."</strong>
      <p>"The order there is over 1, and only a simple pole’s two sides are sure to cancel."</p>
    }
    if why.fails_to_fall_off {
      <strong>"f doesn’t fall off at infinity."</strong>
      <p>"The poles’ total order has to be greater than the zeros’."</p>
    }
  </div>
}
