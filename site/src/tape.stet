// The values that the integral has had lately, laid out as a strip chart.
import ./complex { Complex }

// The chart is `length` wide, and runs from -1 at the top to 1 at the bottom.
pub const length = 160

// There's a sample for each change to the scene, which is none if the value was withheld.
pub type Tape { samples: List<Complex?> = [] }

// A stretch of the chart with no gap in it, as the `points` of two SVG polylines.
pub data Run { re: Text = "", im: Text = "" }

pub fn Tape.new() -> Tape { Tape {} }

// The first sample fills the tape, so that the chart begins as a level line.
pub fn Tape.record(edit self, sample: Complex?) {
  if not @samples.is_empty() { _ = @samples.remove(0) }
  @samples.grow_by(length - @samples.size, sample)
}

pub fn Tape.gaps(self) -> List<Int> {
  var found = List<Int>()
  for x, sample in @samples {
    if sample is none { found.push(x) }
  }

  found
}

// The size of the largest part, which is what the top of the chart stands for.
pub fn Tape.peak(self) -> F64 {
  sizes = @samples.filter_map(sample => sample.map(value => max(value.re.abs(), value.im.abs())))
  sizes.filter(size => size > 0.0).max() else 1.0
}

pub fn Tape.runs(self) -> List<Run> {
  peak = @peak()
  var found = List<Run>()
  for x, sample in @samples {
    value = sample else continue
    if x == 0 or @samples[x - 1] is none { found.push(Run {}) }
    edit run = found[found.size - 1]
    run.re.add(step(x, value.re / peak))
    run.im.add(step(x, value.im / peak))
  }

  found
}

fn step(x: Int, height: F64) -> Text {
  // In the picture, y points down.
  y = (-height).round_to(3)
  "{x},{y} {x + 1},{y} "
}
