// Sends a dot once around the path, tethered to each pole, to show how the turns are counted.
import math { tau }

import ./bench
import ./complex { Complex }
import ./drawing { x, y }
import ./grid { Point }

const lap_ms = 8000.0
const rest_at_end = 2s

// This runs from 0 to 1 over the lap, and is none when nobody is walking.
var progress: F64? = none

pub live is_walking = @progress is not none
pub live edges_walked = @progress.map(share => (share * F64(bench.path.size)).to_int_clamped())

pub fn start_or_stop() {
  @progress = if @is_walking { none } else { 0.0 }
}

task advance {
  run while @is_walking

  var last_frame = await Window.next_frame()
  while @progress is some(share) and share < 1.0 {
    now = await Window.next_frame()

    // A hidden tab gets no frames, so the gap is limited.
    @progress = min(share + min(now - last_frame, 250.0) / lap_ms, 1.0)
    last_frame = now
  }

  await sleep(rest_at_end)
  @progress = none
}

task stop_for_the_line {
  run while bench.is_on_line

  @progress = none
}

pub view Walker() {
  edges = @edges_walked else return
  at = bench.path[edges % bench.path.size]

  <g class="walker" aria-hidden="true">
    for term in bench.reading.terms key term.pole.name {
      if term.winding == :too_close { continue }
      pole = term.pole.at
      <line x1={x(pole)} y1={y(pole)} x2={x(at)} y2={y(at)}/>
      <text x={x(pole)} y={y(pole)} dy="2.1em">
        "{turns_text(turns_so_far(bench.path, edges, pole))} turns"
      </text>
    }
    <circle cx={x(at)} cy={y(at)} r="9"/>
  </g>
}

fn turns_so_far(path: [Point], edges: Int, pole: Point) -> F64 {
  offsets = path.map(point => Complex.at(point) - Complex.at(pole))
  var angle = 0.0
  for i in 0..edges { angle += (offsets[(i + 1) % path.size] / offsets[i]).angle() }
  angle / tau
}

fn turns_text(turns: F64) -> Text {
  "{if turns <= -0.005 { "−" } else { "" }}{turns.abs().to_fixed(2)}"
}
