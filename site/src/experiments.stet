// The scenes that the page offers to start from, each with something to try.
import ./complex { Complex }
import ./contour { Contour, ring }
import ./grid { Point }
import ./line { Line }
import ./marks { Index, Mark, Name, Order }
import ./scene { Scene }
import ./spline { Handle }

pub table Experiment | title: Str {
  jump               | "Make it jump"
  lorentzian         | "A real integral"
  feynman            | "The Feynman propagator"
  causal             | "Retarded and advanced"
  twice              | "Twice around"
  eight              | "A figure of eight"
  cancel             | "Cancel a pole"
  double             | "A pole with no residue"
  pochhammer         | "Pochhammer’s tangle"
}

pub table prompt(experiment: Experiment) -> Str {
  :jump       => "Bend the white path all you like, and the integral won’t budge. Now pull it over pole B. What happens when all three poles are inside?"
  :lorentzian => "The integral of 1/(x² + 1) along the whole real line is π. Close the path with an arc, which adds nothing once it’s large, and pole A hands you the answer."
  :feynman    => "Feynman’s iε nudges the poles of a particle’s energy off the real line. Pull the bottom handle to the top, to close the path above: another pole, the same answer."
  :causal     => "A and B have Feynman’s choices. Give both −iε (retarded) or both +iε (advanced). Either gives 0, since the arc can close on the side that has no poles."
  :twice      => "This path circles A twice, so A’s residue counts twice. Drag A out through one loop and then the other, or reverse the path."
  :eight      => "The residues of A and B are opposite, so a plain loop around both gives 0. These two lobes turn opposite ways, so here they add up."
  :cancel     => "Drag zero 1 toward pole A, and watch A’s residue fade. Drop it on top and the pole is gone, so the path can run right through."
  :double     => "1/z² blows up at A, and yet crossing it makes no jump, since its residue is 0. Add a zero anywhere else, and try again."
  :pochhammer => "This loop can’t be pulled free of A and B without crossing one of them. Even so, it winds 0 times around each, and the integral vanishes."
}

pub fn starting_scene(experiment: Experiment) -> Scene {
  var along = Line {}
  if experiment == :causal {
    along.choices[0] = :minus
    along.choices[1] = :plus
  }

  Scene {
    experiment,
    marks: marks_for(experiment),
    contour: Contour { handles: handles_for(experiment) },
    line: along,
    is_on_line: experiment == :causal,
  }
}

fn marks_for(experiment: Experiment) -> List<Mark> {
  match experiment {
    :jump => [pole(0, -1, 0), pole(1, 1, 1), pole(2, 1, -1), zero(0, -3, 1)]
    :lorentzian => [pole(0, 0, 1), pole(1, 0, -1)]
    :feynman => [pole(0, 1.5, -0.25), pole(1, -1.5, 0.25)]
    :twice => [pole(0, 0, 0)]
    :causal => [pole(0, 1.5, 0), pole(1, -1.5, 0)]
    :eight | :pochhammer => [pole(0, -1.5, 0), pole(1, 1.5, 0)]
    :cancel => [pole(0, -1, 0), pole(1, 2, -1), zero(0, 1, 1.5)]
    :double => [pole(0, 0, 0, order: 2)]
  }
}

fn handles_for(experiment: Experiment) -> List<Handle> {
  match experiment {
    :jump | :cancel => ring(place(-0.8, 0.2), 1400)
    :double => ring(place(-2, 0.5), 1200)
    :lorentzian => real_line_closed_through(2.6)
    :feynman => real_line_closed_through(-2.6)
    :causal => smooth([(-2.6, 0.3), (-1.5, -0.5), (1.5, 0.5), (2.4, 1.2), (0, 2.6)])
    :twice =>
      smooth([(2.6, 0), (0.4, 2), (-1.4, 0.3), (0, -1), (1.1, 0), (0, 1), (-1.4, -0.3), (0.4, -2)])
    :eight => smooth([(2.9, 0), (1.7, 1.2), (-1.7, -1.2), (-2.9, 0), (-1.7, 1.2), (1.7, -1.2)])
    :pochhammer => smooth([(-3.1, 0), (-0.6, -2), (2.3, -0.1), (1.5, 0.75), (-1.5, -0.75)])
      + smooth([(-2.3, 0.1), (0.6, 2), (3.1, 0), (1.7, -1.2), (-1.7, 1.2)])
  }
}

fn place(re: F64, im: F64) -> Point { Complex { re, im }.nearest_point() }

fn pole(index: Index, re: F64, im: F64, order: Order = 1) -> Mark {
  Mark { name: Name { kind: :pole, index }, at: place(re, im), order }
}

fn zero(index: Index, re: F64, im: F64) -> Mark {
  Mark { name: Name { kind: :zero, index }, at: place(re, im) }
}

fn smooth(places: [(F64, F64)]) -> List<Handle> {
  places.map(((re, im)) => Handle { at: place(re, im) })
}

fn real_line_closed_through(im: F64) -> List<Handle> {
  ends = [-im.abs(), im.abs()].map(re => Handle { at: place(re, 0), is_corner: true })
  ends + [Handle { at: place(0, im) }]
}
