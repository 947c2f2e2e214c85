// What the buttons and the keyboard can do. One table feeds both, so they can't disagree.
import widgets/shortcuts { Keys }
import widgets/toasts

import ./bench
import ./grip { snap_steps }
import ./line { Choice }
import ./marks { Index, Kind, Mark, Name, Order }
import ./pen
import ./pointer
import ./scene { Piece, Scene }
import ./walk
import ./wording

pub table Command | label: Str                         | keys: Keys {
  add_pole        | "Add a pole"                       | "p"
  add_zero        | "Add a zero"                       | "z"
  draw            | "Draw a path"                      | "d"
  reverse         | "Reverse"                          | "r"
  walk            | "Walk it"                          | "w"
  real_line       | "Turn the real line on or off"     | "l"
  move_arc        | "Move the arc to the other side"   | "a"
  circle          | "Circle it"                        | "o"
  add_handle      | "Add a handle after this one"      | "h"
  corner          | "Switch between corner and smooth" | "c"
  remove          | "Remove"                           | "delete"
  undo            | "Undo"                             | "mod+z"
  redo            | "Redo"                             | "mod+shift+z"
  cancel          | "Cancel a drag, or deselect"       | "escape"
}

pub const shortcut_list: List<shortcuts.Command<Command>> =
  Command.all.map(id => shortcuts.Command { id, label: id.label, keys: id.keys })

var listener = shortcuts.Listener()

pub fn press(key: KeyEvent) {
  if @listener.press(key, shortcut_list) is some(command) { run(command) }

  // This is the key that a Mac calls Delete.
  if key.key == "Backspace" and not key.in_text_field { run(:remove) }
}

pub fn is_available(command: Command) -> Bool {
  match command {
    :add_pole => bench.scene.free_name(:pole) is not none
    :add_zero => bench.scene.free_name(:zero) is not none
    :circle => selected_pole() is not none and not bench.is_on_line
    :add_handle => bench.selected is some(:handle(_)) and bench.scene.contour.can_gain_handle()
    :corner => bench.selected is some(:handle(_))
    :remove => bench.selected is some(piece) and bench.scene.can_remove(piece)
    :undo => bench.can_undo
    :redo => bench.can_redo
    :draw | :walk => not bench.is_on_line
    :move_arc => bench.is_on_line
    :reverse | :real_line | :cancel => true
  }
}

pub fn run(command: Command) {
  if pointer.is_down and command != :cancel { return }
  if not is_available(command) { return }
  match command {
    :add_pole => add(:pole)
    :add_zero => add(:zero)
    :draw => if pen.is_on { pen.put_down() } else { pen.pick_up() }
    :reverse => bench.commit(bench.scene.reversed())
    :walk => walk.start_or_stop()
    :real_line => bench.commit(Scene { ..bench.scene, is_on_line: not bench.is_on_line })
    :move_arc => bench.commit(Scene { ..bench.scene, line: bench.scene.line.with_other_arc() })
    :circle => circle_selected()
    :add_handle => add_handle()
    :corner => switch_corner()
    :remove => remove_selected()
    :undo => bench.go_back()
    :redo => bench.go_forward()
    :cancel => {
      pointer.cancel()
      bench.select(none)
    }
  }
}

fn add(kind: Kind) {
  name = bench.scene.free_name(kind) else return
  mark = Mark { name, at: bench.scene.free_place() }
  bench.commit(Scene { ..bench.scene, marks: bench.scene.marks + [mark] })
  bench.select(:mark(name))
  Window.focus("plane")
}

fn selected_pole() -> Mark? {
  some(:mark(name)) = bench.selected else return none
  if name.kind == :pole { bench.scene.mark(name) } else { none }
}

fn circle_selected() {
  pole = selected_pole() else return
  next = bench.scene.circled(pole) catch refusal {
    toasts.show(wording.no_circle(pole.name, refusal))
    return
  }

  bench.commit(next)
}

fn add_handle() {
  some(:handle(index)) = bench.selected else return
  var next = copy bench.scene
  added = next.contour.add_handle(next.contour.spot_after(index)) else panic("there's room for one")
  bench.commit(next)
  bench.select(:handle(added))
  Window.focus("plane")
}

fn switch_corner() {
  some(:handle(index)) = bench.selected else return
  var next = copy bench.scene
  next.contour.switch_corner(index)
  bench.commit(next)
}

fn remove_selected() {
  var next = copy bench.scene
  next.remove(bench.selected else return)
  bench.select(none)
  bench.commit(next)
  Window.focus("plane")
}

// Moves what's selected by an arrow key.
pub fn nudge(key: KeyEvent) {
  if key.alt or key.ctrl or key.meta { return }
  piece = bench.selected else return
  step = if key.shift { 5 * snap_steps } else { snap_steps }
  match key.key {
    "ArrowLeft" => move(piece, -step, 0)
    "ArrowRight" => move(piece, step, 0)
    "ArrowUp" => move(piece, 0, step)
    "ArrowDown" => move(piece, 0, -step)
    else => return
  }

  key.prevent_default()
}

pub fn move(piece: Piece, right: Int, up: Int) {
  var next = copy bench.scene
  next.move_by(piece, right, up)
  bench.commit(next)
}

pub fn set_order(name: Name, order: Order) {
  var next = copy bench.scene
  next.change_mark(name, mark => Mark { ..mark, order })
  bench.commit(next)
}

pub fn choose(pole: Index, choice: Choice) {
  var next = copy bench.scene
  next.line.choices[pole] = choice
  bench.commit(next)
}
