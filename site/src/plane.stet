// The picture of the complex plane.
import ./arc { Figure }
import ./backdrop { Backdrop }
import ./bench
import ./clearance
import ./commands
import ./detours
import ./drawing { Arrow, height, unit, width }
import ./grid { Point }
import ./inspector
import ./labels
import ./marks { Kind, Mark, power_at }
import ./notation
import ./pen
import ./pointer
import ./reading { Term }
import ./scene { Piece }
import ./spline { Handle }
import ./walk { Walker }
import ./wording

live points = drawing.points(bench.path)
live laid_out = labels.lay_out(bench.scene.marks, bench.reading.terms)

pub view Plane() {
  <div class="plane">
    <Backdrop/>
    <svg
      id="plane"
      viewBox="{-width / 2.0} {-height / 2.0} {width} {height}"
      role="group"
      aria-label="The complex plane"
      tabindex="-1"
      class.sketching={pen.is_on}
      class.on-line={bench.is_on_line}
      class.dragging={bench.is_held}
      on.pointerdown={pointer.down(event)}
      on.pointermove={pointer.move(event)}
      on.pointerup={pointer.up(event)}
      on.pointercancel={pointer.interrupt(event)}
      // The browser would give the focus to whichever piece is on top, and so select it.
      on.mousedown={event.prevent_default()}
      on.keydown={commands.nudge(event)}
      on.keydown.enter.prevent={inspector.focus_fields()}
    >
      if bench.is_on_line {
        <RealLine/>
      } else {
        <Shade inside={@points}/>
        <Axes/>
        <Curve/>
        <Walker/>
        for index, handle in bench.scene.contour.handles key index {
          <Knob index={index} handle={handle}/>
        }
      }
      for term in bench.reading.terms key term.pole.name { <Halo term={term}/> }
      for mark in bench.scene.marks key mark.name.full() { <Marker mark={mark}/> }
      if pen.is_on {
        <polyline class="stroke" points={drawing.points(pen.stroke)}/>
      }
    </svg>
  </div>
}

// Dims the places that the path doesn't wind around. SVG's "nonzero" rule is just that test.
view Shade(inside: Str) {
  <mask id="outside">
    <rect x="-50%" y="-50%" width="100%" height="100%" fill="white"/>
    <polygon points={inside} fill="black" fill-rule="nonzero"/>
  </mask>
  <rect class="shade" x="-50%" y="-50%" width="100%" height="100%" mask="url(#outside)"/>
}

view Axes() {
  <g class="axes" aria-hidden="true">
    for n in -3..=3 {
      at = F64(n) * unit
      <line class.axis={n == 0} x1={at} x2={at} y1={-height / 2.0} y2={height / 2.0}/>
      if n != 0 {
        <text x={at + 5.0} y="0" dy="1.2em">{notation.whole(n)}</text>
      }
    }
    for n in -2..=2 {
      at = -F64(n) * unit
      <line class.axis={n == 0} y1={at} y2={at} x1={-width / 2.0} x2={width / 2.0}/>
      if n != 0 {
        <text x="6" y={at} dy="1.2em">{notation.multiple(notation.whole(n), "i")}</text>
      }
    }
    <text x={width / 2.0 - 8.0} y="-8" text-anchor="end">"Re z"</text>
    <text x="8" y={-height / 2.0} dy="1.4em">"Im z"</text>
  </g>
}

view Curve() {
  <Selectable
    piece={:path}
    label="The path"
    class="curve"
    class.withheld={bench.reading.value() is none}
  >
    <polygon class="casing" points={@points}/>
    <polygon class="line" points={@points}/>
    <Arrowheads arrows={drawing.arrows(bench.scene.contour)}/>
  </Selectable>
}

view RealLine() {
  live along = bench.scene.line
  live figure = Figure(detours.sided_poles(bench.function, @along), @along)
  live far = @along.arc.turn * -2 * height.to_int_clamped()

  // The arc is really at infinity, so all of its half of the plane is inside.
  <Shade inside="{-width},{@far} {-width},0 {drawing.points(@figure.line)} {width},0 {width},{@far}"/>
  <Axes/>
  <g
    class="real-line"
    class.withheld={bench.reading.value() is none}
    role="img"
    aria-label="The real line, closed by an infinite arc {@along.arc.name}"
  >
    <polyline class="casing" points={drawing.points(@figure.line + @figure.arc)}/>
    <polyline class="line" points={drawing.points(@figure.line)}/>
    <polyline class="line arc" points={drawing.points(@figure.arc)}/>
    <Arrowheads arrows={@figure.arrows}/>
    <text class="caption" x="-14" y={F64(@along.arc.turn) * (28.0 - height / 2.0)} dy="0.3em">
      "arc at ∞"
    </text>
  </g>
}

view Arrowheads(arrows: [Arrow]) {
  for i, arrow in arrows key i {
    <g
      class="arrow"
      transform="translate({drawing.x(arrow.at)} {drawing.y(arrow.at)}) rotate({arrow.degrees})"
    >
      <path class="symbol" d="M8 0 L-6 -7 L-3 0 L-6 7Z"/>
    </g>
  }
}

// The zone that the path has to keep out of, with the pole's name and winding number.
view Halo(term: Term) {
  live role = term.role()

  <g
    class="halo"
    class.blamed={@role == :blamed}
    class.enclosed={@role == :enclosed}
    transform="translate({drawing.x(term.pole.at)} {drawing.y(term.pole.at)})"
    aria-hidden="true"
  >
    // A new key starts the ripple again, so it plays whenever the winding number changes.
    if term.winding is :whole(count) { <circle class="ripple" key={count} r="12"/> }
    <circle class="glow" r="22"/>
    // The line needn't keep its distance from a pole whose choice says how to pass it.
    if not (bench.is_on_line and term.pole.at.y == 0 and @role != :blamed) {
      <circle class="zone" r={drawing.length(clearance.radius)}/>
    }
    <Label at={term.pole.at} kind={:pole}/>
  </g>
}

// A label that's been crowded away from its mark has a line that leads back to it.
view Label(at: Point, kind: Kind) {
  label = @laid_out.get((at, kind)) else return

  if label.row > 0 {
    <line
      class="leader symbol"
      x1={label.x * 0.3}
      y1={if label.y < 0.0 { -7 } else { 7 }}
      x2={label.x * 0.85}
      y2={label.y - 5.0}
    />
  }
  <text
    class="label symbol"
    x={label.x}
    y={label.y}
    text-anchor={if label.x < 0.0 { "end" } else { "start" }}
  >
    {label.text}
  </text>
}

view Knob(index: Size, handle: Handle) {
  <Selectable
    piece={:handle(index)}
    label="Handle {index + 1}"
    class="knob"
    transform="translate({drawing.x(handle.at)} {drawing.y(handle.at)})"
  >
    <rect
      class="symbol"
      x="-6"
      y="-6"
      width="12"
      height="12"
      rx={if handle.is_corner { 1 } else { 6 }}
    />
    // This shows even when the handle is under another piece.
    <circle class="selection symbol" r="13"/>
  </Selectable>
}

view Marker(mark: Mark) {
  // What's left at this place is nothing, or is of the other kind.
  live is_cancelled = power_at(bench.scene.marks, mark.at) * mark.power() <= 0

  <Selectable
    piece={:mark(mark.name)}
    label={wording.subject(mark.name)}
    class="marker {mark.name.kind.name}"
    class.cancelled={@is_cancelled}
    transform="translate({drawing.x(mark.at)} {drawing.y(mark.at)})"
  >
    <g class="symbol">
      if mark.name.kind == :pole { <path d="M-5 -5 L5 5 M-5 5 L5 -5"/> } else { <circle r="8"/> }
      <circle class="selection" r={12 + 4 * mark.order}/>
      for ring in 1..mark.order { <circle class="order" r={10 + 4 * ring}/> }
    </g>
    if mark.name.kind == :zero or @is_cancelled { <Label at={mark.at} kind={mark.name.kind}/> }
  </Selectable>
}

// The Tab key selects each of these in turn. The pointer's presses go to the plane instead, which
// finds the nearest piece.
view Selectable(piece: Piece, label: Str, children: view(), ...g) {
  <g
    ...
    class.selected={bench.selected == piece}
    role="button"
    tabindex="0"
    aria-label={label}
    on.focus={bench.select(piece)}
  >
    children()
  </g>
}
