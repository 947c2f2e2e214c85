// The page's state: the scene, and all that follows from it.
import ./experiments
import ./jumps { JumpLog, Snapshot }
import ./rational { Rational }
import ./reading { Reading }
import ./scene { Piece, Scene }

pub var scene = experiments.first_scene()
pub var selected: Piece? = none
pub var log = JumpLog()

// During a drag, this is the scene as it was before.
var before_preview: Scene? = none

// These two stand between, so that moving the path doesn't work out the residues again.
live placed = @scene.marks
live curve = @scene.contour

pub live function = Rational(@placed)
pub live path = @curve.path()
pub live reading = Reading(@function, @path)

pub fn select(piece: Piece?) { @selected = piece }
pub fn clear_log() { @log.clear() }

// Shows a scene that may yet be dropped, as each step of a drag does.
pub fn preview(next: Scene) {
  if @before_preview is none { @before_preview = @scene }
  show(next)
}

pub fn keep_preview() { @before_preview = none }

pub fn drop_preview() {
  show(@before_preview.take() else return)
  @selected = none
}

// Every change to the scene comes through here, so no jump goes unlogged.
fn show(next: Scene) {
  @scene = next
  take_note()
}

fn take_note() {
  value = @reading.value() else return
  @log.record(Snapshot { function: @function, path: @path, value })
}

task note_first_scene { take_note() }
