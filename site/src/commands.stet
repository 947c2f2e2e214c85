// What the buttons and the keyboard can do. One table feeds both, so they can't disagree.
import widgets/shortcuts { Keys }

import ./bench
import ./marks { Kind, Mark }
import ./pointer
import ./scene { Scene }

pub table Command | label: Str                   | keys: Keys {
  add_pole        | "Add a pole"                 | "p"
  add_zero        | "Add a zero"                 | "z"
  reverse         | "Reverse"                    | "r"
  undo            | "Undo"                       | "mod+z"
  redo            | "Redo"                       | "mod+shift+z"
  cancel          | "Cancel a drag, or deselect" | "escape"
}

pub const shortcut_list: List<shortcuts.Command<Command>> =
  Command.all.map(id => shortcuts.Command { id, label: id.label, keys: id.keys })

var listener = shortcuts.Listener()

pub fn press(key: KeyEvent) {
  if @listener.press(key, shortcut_list) is some(command) { run(command) }
}

pub fn is_available(command: Command) -> Bool {
  match command {
    :add_pole => bench.scene.free_name(:pole) is not none
    :add_zero => bench.scene.free_name(:zero) is not none
    :undo => bench.can_undo
    :redo => bench.can_redo
    :reverse | :cancel => true
  }
}

pub fn run(command: Command) {
  if bench.is_held and command != :cancel { return }
  match command {
    :add_pole => add(:pole)
    :add_zero => add(:zero)
    :reverse => bench.commit(Scene { ..bench.scene, contour: bench.scene.contour.reversed() })
    :undo => bench.go_back()
    :redo => bench.go_forward()
    :cancel => {
      pointer.cancel()
      bench.select(none)
    }
  }
}

fn add(kind: Kind) {
  name = bench.scene.free_name(kind) else return
  mark = Mark { name, at: bench.scene.free_place() }
  bench.commit(Scene { ..bench.scene, marks: bench.scene.marks + [mark] })
  bench.select(:mark(name))
}
