import ./bench
import ./notation
import ./tape { length }

pub view StripChart() {
  live peak = bench.recent.peak()

  <section class="panel strip" aria-labelledby="strip-title">
    <header>
      <h2 id="strip-title">"The value as you drag"</h2>
      <div class="legend">
        <span class="re">"real"</span>
        <span class="im">"imaginary"</span>
        <span class="gap">"withheld"</span>
      </div>
    </header>
    <div class="chart">
      <div class="scale">
        for y in -1..=1 { <span>{notation.real(-F64(y) * @peak, 3)}</span> }
      </div>
      <svg
        viewBox="0 -1.1 {length} 2.2"
        preserveAspectRatio="none"
        role="img"
        aria-labelledby="strip-title"
      >
        for y in -1..=1 {
          <line class.limit={y != 0} x1="0" x2={length} y1={y} y2={y}/>
        }
        for x in bench.recent.gaps() { <rect class="gap" x={x} y="-1.1" width="1" height="2.2"/> }
        for i, run in bench.recent.runs() key i {
          <polyline class="re" points={run.re}/>
          <polyline class="im" points={run.im}/>
        }
      </svg>
    </div>
  </section>
}
