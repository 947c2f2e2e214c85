// The page's state: the scene, and all that follows from it.
import router
import extra/undo { History }

import ./experiments
import ./link
import ./scene { Piece, Scene }
import ./tape { Tape }
import ./worksheet { Worksheet }

var sheet = Worksheet(link.decode(router.fragment()) else experiments.starting_scene(:jump))
pub var selected: Piece? = none
pub var recent = Tape()

// During a drag, this is the scene as it was before.
var before_drag: Scene? = none
var history = History<Scene>.new()

// Commands act on what's selected, so it has to be in the scene.
tested claim if @selected is some(piece) { @scene.place_of(piece) is not none }

pub live is_held = @before_drag is not none
pub live can_undo = @history.can_undo()
pub live can_redo = @history.can_redo()

pub live scene = @sheet.scene
pub live is_on_line = @scene.is_on_line
pub live function = @sheet.function
pub live path = @sheet.path
pub live reading = @sheet.reading

// The log notes every move. These change only at a jump, which saves drawing its rows again.
pub live jumps = @sheet.log.jumps
pub live jump_count = @sheet.log.count

pub fn select(piece: Piece?) { @selected = piece }
pub fn clear_log() { @sheet.clear_log() }

// Makes a change, as one step that can be undone. This and the next two are refused during a drag,
// since its next move would overwrite them.
pub fn commit(next: Scene) {
  if @is_held or next == @scene { return }
  @history.record(@scene)
  if @selected is some(piece) and next.place_of(piece) is none { @selected = none }
  show(next)
}

pub fn go_back() {
  var earlier = copy @scene
  if not @is_held and @history.undo(edit earlier) { restore(earlier) }
}

pub fn go_forward() {
  var later = copy @scene
  if not @is_held and @history.redo(edit later) { restore(later) }
}

// Begins afresh, with an empty log. Undo brings back the scene that this replaces.
pub fn open(next: Scene) {
  if @is_held { return }
  @selected = none
  if next != @scene { @history.record(@scene) }
  start_afresh(next)
}

// A drag holds the scene, shows a preview at each move, and then keeps or drops the last of them.
pub fn hold() { @before_drag = @scene }

pub fn preview(next: Scene) {
  if next != @scene { show(next) }
}

pub fn drop_preview() {
  before = @before_drag.take() else return
  @selected = none
  show(before)
}

pub fn keep_preview() {
  before = @before_drag.take() else return
  if before != @scene { @history.record(before) }
}

fn restore(other: Scene) {
  if @selected is some(piece) { @selected = @scene.same_piece_in(other, piece) }
  show(other)
}

fn show(next: Scene) {
  if next.experiment != @scene.experiment { return start_afresh(next) }
  if next.is_on_line != @is_on_line { @recent = Tape() }
  @sheet.show(next)
  chart_value()
}

fn start_afresh(next: Scene) {
  @sheet = Worksheet(next)
  @recent = Tape()
  chart_value()
}

fn chart_value() { @recent.record(@reading.value()?.rounded()) }

task chart_first_scene { chart_value() }
