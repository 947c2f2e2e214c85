import ./bench
import ./tape { length }

pub view StripChart() {
  <section class="panel strip" aria-labelledby="strip-title">
    <header>
      <h2 id="strip-title">"The value as you drag"</h2>
      <div class="legend">
        <span class="re">"real"</span>
        <span class="im">"imaginary"</span>
        <span class="gap">"withheld"</span>
      </div>
    </header>
    <svg
      viewBox="0 -1.1 {length} 2.2"
      preserveAspectRatio="none"
      role="img"
      aria-labelledby="strip-title"
    >
      <line x1="0" x2={length} y1="0" y2="0"/>
      for x in bench.recent.gaps() { <rect class="gap" x={x} y="-1.1" width="1" height="2.2"/> }
      for i, run in bench.recent.runs() key i {
        <polyline class="re" points={run.re}/>
        <polyline class="im" points={run.im}/>
      }
    </svg>
  </section>
}
