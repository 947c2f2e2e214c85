import ./bench
import ./complex { Complex }
import ./routes { Leg, outer_size }
import ./walk

pub view RoutePlot() {
  live layout = routes.lay_out(bench.reading)

  <section class="panel routes" aria-labelledby="routes-title">
    <header><h2 id="routes-title">"Two routes, one value"</h2></header>
    <svg
      viewBox="{-outer_size / 2.0} {-outer_size / 2.0} {outer_size} {outer_size}"
      role="img"
      aria-labelledby="routes-caption"
    >
      if @layout is some(layout) {
        <Trail trail={layout.trail}/>
        for leg in layout.legs key leg.pole { <Arrow leg={leg}/> }
      } else {
        <text class="note">"withheld"</text>
      }
    </svg>
    <p id="routes-caption">
      "The path’s running total (white) ends where the " <b>"poles’ arrows"</b> " do."
    </p>
  </section>
}

fn points(places: [Complex]) -> Text { places.map(place => "{place.re},{place.im}").join(" ") }

view Trail(trail: [Complex]) {
  (start, end) = (trail[0], trail[trail.size - 1])

  <line class="axis" x1={-outer_size} x2={outer_size} y1={start.im} y2={start.im}/>
  <line class="axis" y1={-outer_size} y2={outer_size} x1={start.re} x2={start.re}/>
  <text class="note" x={start.re - 8.0} y={start.im + 10.0}>"0"</text>
  <polyline class="trail" class.faint={walk.is_walking} points={points(trail)}/>
  if walk.edges_walked is some(edges) {
    <polyline class="trail" points={points(trail[..=edges])}/>
    <circle class="so-far" cx={trail[edges].re} cy={trail[edges].im} r="5"/>
  }
  <circle class="goal" cx={end.re} cy={end.im} r="7"/>
}

view Arrow(leg: Leg) {
  heading = (leg.to - leg.from).direction()
  beside = (leg.from + leg.to) / 2.0 + heading * Complex { im: -10.0 }

  <g class="leg">
    <line x1={leg.from.re} y1={leg.from.im} x2={leg.to.re} y2={leg.to.im}/>
    <path
      d="M1 0 L-9 -4.5 L-9 4.5Z"
      transform="translate({leg.to.re} {leg.to.im}) rotate({heading.angle().to_degrees()})"
    />
    <text x={beside.re} y={beside.im}>{leg.pole}</text>
  </g>
}
