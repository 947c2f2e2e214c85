// The page's state: the scene, and all that follows from it.
import ./experiments
import ./rational { Rational }
import ./reading { Reading }
import ./scene { Piece, Scene }

pub var scene = experiments.first_scene()
pub var selected: Piece? = none

// During a drag, this is the scene as it was before.
var before_preview: Scene? = none

// These two stand between, so that moving the path doesn't work out the residues again.
live placed = @scene.marks
live curve = @scene.contour

pub live function = Rational(@placed)
pub live path = @curve.path()
pub live reading = Reading(@function, @path)

pub fn select(piece: Piece?) { @selected = piece }

// Shows a scene that may yet be dropped, as each step of a drag does.
pub fn preview(next: Scene) {
  if @before_preview is none { @before_preview = @scene }
  show(next)
}

pub fn keep_preview() { @before_preview = none }

pub fn drop_preview() {
  show(@before_preview.take() else return)
  @selected = none
}

fn show(next: Scene) { @scene = next }
