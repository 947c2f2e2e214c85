// The page's state: the scene, and all that follows from it.
import router
import extra/undo { History }

import ./experiments
import ./jumps { JumpLog, Snapshot }
import ./link
import ./rational { Rational }
import ./reading { Reading }
import ./scene { Piece, Scene }
import ./tape { Tape }

pub var scene = link.decode(router.fragment()) else experiments.starting_scene(:jump)
pub var selected: Piece? = none
pub var log = JumpLog()
pub var recent = Tape()

// During a drag, this is the scene as it was before.
var before_drag: Scene? = none
var history = History<Scene>.new()

pub live is_held = @before_drag is not none
pub live can_undo = @history.can_undo()
pub live can_redo = @history.can_redo()

// These two stand between, so that moving the path doesn't work out the residues again.
live placed = @scene.marks
live curve = @scene.contour

pub live function = Rational(@placed)
pub live path = @curve.path()
pub live reading = Reading(@function, @path)

pub fn select(piece: Piece?) { @selected = piece }
pub fn clear_log() { @log.clear() }

// Makes a change, as one step that can be undone. This and the next two are refused during a drag,
// since its next move would overwrite them.
pub fn commit(next: Scene) {
  if @is_held or next == @scene { return }
  @history.record(@scene)
  show(next)
}

pub fn go_back() {
  var earlier = copy @scene
  if not @is_held and @history.undo(edit earlier) { restore(earlier) }
}

pub fn go_forward() {
  var later = copy @scene
  if not @is_held and @history.redo(edit later) { restore(later) }
}

// Begins afresh, with an empty log. Undo brings back the scene that this replaces.
pub fn open(next: Scene) {
  if @is_held { return }
  @selected = none
  commit(next)
  forget_past()
  take_note()
}

// A drag holds the scene, shows a preview at each move, and then keeps or drops the last of them.
pub fn hold() { @before_drag = @scene }

pub fn preview(next: Scene) {
  if next != @scene { show(next) }
}

pub fn drop_preview() { restore(@before_drag.take() else return) }

pub fn keep_preview() {
  before = @before_drag.take() else return
  if before != @scene { @history.record(before) }
}

// What was selected may not be in the other scene.
fn restore(other: Scene) {
  @selected = none
  show(other)
}

// Every change to the scene comes through here, so no jump goes unlogged.
fn show(next: Scene) {
  if next.experiment != @scene.experiment { forget_past() }
  @scene = next
  take_note()
}

fn forget_past() {
  @log = JumpLog()
  @recent = Tape()
}

fn take_note() {
  @recent.record(@reading.value()?.rounded())
  value = @reading.value() else return
  @log.record(Snapshot { function: @function, path: @path, value })
}

task note_first_scene { take_note() }
