// The sentences that the page builds from its results.
import ./circling
import ./complex { Complex }
import ./contour { most_handles }
import ./course { Position }
import ./jumps { Cause, Jump }
import ./marks { Name }
import ./notation
import ./quadrature { Integral }
import ./reading { Winding }
import ./sketch

// The two methods agree if they're within this, or within this share of a value that's over 1.
const agreement = 1e-7

pub fn poles(names: [Text]) -> Text {
  "{if names.size <= 1 { "pole" } else { "poles" }} {listed(names)}"
}

pub fn listed(names: [Text]) -> Text {
  if names.size <= 1 { return names.join("") }
  "{names[..names.size - 1].join(", ")} and {names[names.size - 1]}"
}

pub fn winding(of_pole: Winding) -> Text {
  match of_pole {
    :whole(count) => notation.signed(count)
    :too_close => "too close"
    :pinched => "pinched"
    :on_path(_) => "on the path"
  }
}

pub data Verdict { is_agreed: Bool, sentence: Text }

pub fn compare(by_residues: Complex, by_sampling: Integral) -> Verdict {
  gap = (by_residues - by_sampling.without_noise()).abs()
  is_agreed = gap <= agreement * max(by_residues.abs(), 1.0)
  size = notation.real(gap, 2)
  sentence = if is_agreed {
    "They agree. The difference is {size}."
  } else if gap <= by_sampling.uncertainty() {
    "They differ by {size}, because f is so large on this path that rounding spoils the sampling."
  } else {
    "They differ by {size}."
  }

  Verdict { is_agreed, sentence }
}

pub fn causes(jump: Jump) -> Text { jump.causes.map(cause).join(" ") }

fn cause(what: Cause) -> Text {
  match what {
    :crossed(pole, from, to) => {
      noun = if from is :winding(_) { "winding " } else { "" }
      "Pole {pole}: {noun}{position(from)} → {position(to)}."
    }
    :reversed => "The line was reversed."
    :cancelled(name) => "{subject(name)} was cancelled."
    :uncovered(name) => "{subject(name)} is no longer cancelled."
    :added(name) => "{subject(name)} was added."
    :removed(name) => "{subject(name)} was removed."
    :reordered(name, order) => "{subject(name)} now has order {order}."
    :moved(name) => "{subject(name)} was moved."
  }
}

fn position(of_pole: Position) -> Text {
  match of_pole {
    :winding(count) => notation.signed(count)
    :side(:above) => "above"
    :side(:on_path) => "on the path"
    :side(:below) => "below"
  }
}

pub fn subject(name: Name) -> Text {
  "{if name.kind == :pole { "Pole" } else { "Zero" }} {name.short()}"
}

pub fn no_circle(pole: Name, refusal: circling.Refusal) -> Text {
  match refusal {
    :near_the_edge => "{subject(pole)} is too near the edge for a circle. Move it further in."
    :near_another_pole => "{subject(pole)} is too near another pole for a circle. Move them apart."
  }
}

pub fn no_path(refusal: sketch.Refusal) -> Text {
  match refusal {
    :too_short => "That was too short to be a loop. Hold down while you draw one."
    :too_winding =>
      "That loop needs more than {most_handles} handles to pass the poles. Draw a simpler one."
    :past_the_edge =>
      "That loop leaves the board to pass a pole, and the path can’t. Move the pole further in."
  }
}

pub fn effect(jump: Jump) -> Text {
  if jump.change.times_pi.is_zero() { return "No jump" }
  "Jumped by {notation.briefly(jump.change)}"
}
