// What's selected, and what the keys and a tap then do.
import random
import test_tabs { BrowserTab, css, open_tab, role, wait }

import ./sight { Sight, handles }
import ./steps { drag, drawn_path, first_value, marked, open_scene, shown_value, tab_to }
import ./wording

with test_tabs

test "after Escape, the keys leave alone the piece that still has the focus" {
  tab = open_tab("/")
  path = drawn_path(tab)
  tab_to(tab, role(:button, "Pole B"))
  for key in ["escape", "o", "delete", "backspace", "left", "enter"] { tab.press(key) }
  expect marked(tab) is none and shown_value(tab) == first_value and tab.is_disabled("Undo")

  tab_to(tab, role(:button, "Handle 1"))
  for key in ["escape", "c", "h"] { tab.press(key) }
  expect tab.count(css(".knob")) == 6 and drawn_path(tab) == path and tab.is_disabled("Undo")
  tab.press("r")
  expect shown_value(tab) == "= (−2 − 4i)π/5"
}

test "undo and redo leave a pole selected, unless it's gone" {
  tab = open_tab("/")
  tab_to(tab, role(:button, "Pole B"))
  for key in ["o", "ctrl+z"] { tab.press(key) }
  expect shown_value(tab) == first_value and marked(tab) == "Pole B"
  expect tab.value("Re") == "1" and tab.value("Im") == "1"
  tab.click("Redo")
  expect shown_value(tab) == "= (8 − 4i)π/5" and marked(tab) == "Pole B"

  for key in ["p", "ctrl+z", "delete"] { tab.press(key) }
  expect marked(tab) is none and tab.count(css(".marker")) == 4 and not tab.is_disabled("Redo")
}

// `id` stays with a piece for as long as it lasts, even if a handle's number changes.
data Seen { id: Text, name: Text, look: Text }

// The marks and then the handles, as they're drawn. The handles have these ids, in order.
fn pieces(tab: BrowserTab, ids: [Text]) -> List<Seen> {
  var seen = Sight(tab).marks.map(mark => {
    name = wording.subject(mark.name)
    Seen { id: name, name, look: "{mark.at.x} {mark.at.y}" }
  })

  drawn = handles(tab)
  expect drawn.size == ids.size
  for index, handle in drawn {
    look = "{handle.at.x} {handle.at.y} {handle.is_corner}"
    seen.push(Seen { id: ids[index], name: "Handle {index + 1}", look })
  }

  seen
}

fn handle_ids(seen: [Seen]) -> List<Text> {
  seen.filter(piece => piece.name.starts_with("Handle")).map(piece => piece.id)
}

const piece_keys: List<Text> = ["o", "h", "h", "c", "delete", "backspace", "left", "shift+up"]
const other_keys: List<Text> = ["escape", "ctrl+z", "ctrl+z", "ctrl+z", "ctrl+shift+z", "p"]

test "in a random session, a key acts only on what's marked, and undo keeps that marked" {
  set_time_limit(240s)
  var dice = random.new(each(1..=4))
  tab = open_tab("/")
  var now = pieces(tab, List.filled_by(6, i => "first {i}"))
  var past = List<List<Seen>>(), future = List<List<Seen>>()
  for step in 0..60 {
    if dice.below(3) == 0 {
      name = now.get(dice.below(now.size + 1))?.name else "The path"
      tab.focus(role(:button, name))
    }

    (before, was_marked) = (copy now, marked(tab))
    target = before.first_where(piece => piece.name == was_marked)
    keys = if dice.below(2) == 0 { piece_keys } else { other_keys }
    key = keys[dice.below(keys.size)]
    path = drawn_path(tab)
    tab.press(key)

    if key is "ctrl+z" | "ctrl+shift+z" {
      edit ahead = if key == "ctrl+z" { past } else { future }
      now = ahead.pop() else continue
      if key == "ctrl+z" { future.push(before) } else { past.push(before) }
      expect pieces(tab, handle_ids(now)) == now
      kept = now.first_where(piece => piece.id == target?.id)?.name
      expect marked(tab) == if target is none { was_marked } else { kept }
      continue
    }

    var ids = handle_ids(before)
    if target is some(piece) and ids.find(piece.id) is some(index) {
      if key == "h" { ids.insert(index + 1, "added {step}") }
      if key is "delete" | "backspace" and ids.size > 3 { _ = ids.remove(index) }
    }

    is_circled = key == "o" and target?.name.starts_with("Pole") == true
    if is_circled and drawn_path(tab) != path { ids = List.filled_by(6, i => "circle {step} {i}") }
    now = pieces(tab, ids)
    if now == before { continue }
    past.push(before)
    future.clear()

    expect key == "p" or was_marked is not none
    moves_path = is_circled or (was_marked == "The path" and key is "left" | "shift+up")
    for piece in before.filter(piece => piece != target) {
      if moves_path and piece.name.starts_with("Handle") { continue }
      expect now.any(later => later.id == piece.id and later.look == piece.look)
    }
  }
}

test "undo keeps a handle selected under its new number, and selects no other in its place" {
  tab = open_tab("/")
  tab.press_in(role(:button, "Handle 2"), "h")
  tab.press("ctrl+z")
  expect marked(tab) is none
  tab.press_in(role(:button, "Handle 5"), "ctrl+shift+z")
  expect marked(tab) == "Handle 6" and tab.value("Re") == "-1.5"

  tab.press_in(role(:button, "The path"), "left")
  tab.press_in(role(:button, "Handle 1"), "ctrl+z")
  expect marked(tab) == "Handle 1" and tab.value("Re") == "0.6"

  tab.click("Start this one over")
  tab.press_in(role(:button, "Pole B"), "o")
  tab.press_in(role(:button, "Handle 1"), "ctrl+z")
  expect marked(tab) is none and tab.count(css(".knob")) == 6
}

test "undo deselects a pole when it goes to another experiment, and a handle on the real line" {
  (tab, leaves_experiment) = (open_tab("/"), each(true, false))
  for key in ["l", "l"] { tab.press(key) }
  if leaves_experiment { tab.click("Next") }
  tab.press_in(role(:button, if leaves_experiment { "Pole A" } else { "Handle 1" }), "ctrl+z")
  tab.press("delete")
  expect marked(tab) is none and tab.count(css(".marker")) == 4 and not tab.is_disabled("Redo")
}

test "a click or a tap selects a cancelled pole, which can then be circled or dragged" {
  (tab, is_finger) = (open_tab("/"), each(false, true))
  tab.type("Experiment", "7. Cancel a pole")
  drag(tab, [(1, 1.5), (-1, 0)], is_finger: is_finger)
  expect marked(tab) == "Zero 1"
  wait(300ms)
  address = tab.address()
  drag(tab, [(-1, 0)], is_finger: is_finger)
  wait(300ms)
  expect marked(tab) == "Pole A" and tab.address() == address

  tab.click("Circle it")
  expect tab.attribute("Handle 1", "transform") == "translate(-50 0)" and shown_value(tab) == "= 0"
  drag(tab, [(-1, 0)], is_finger: is_finger)
  expect marked(tab) == "Zero 1"
  drag(tab, [(-1, 0)], is_finger: is_finger)
  drag(tab, [(-1, 0), (-3, 0)], is_finger: is_finger)
  expect tab.attribute(css(".selected.pole"), "transform") == "translate(-300 0)"
  expect tab.attribute(css(".marker.zero"), "transform") == "translate(-100 0)"
}

test "taps reach each piece at a place in turn, and change nothing else" {
  set_time_limit(120s)
  seed = each(0..8)
  var dice = random.new(seed)
  (is_finger, is_on_line) = (seed % 2 == 0, seed % 4 == 3)

  // Each piece is at 1 + i, or else just beside it, where the taps mustn't stray.
  var marks = List<Text>(), handles = List<Text>(), stacked: List<Text> = []
  for name in ["Pole A", "Zero 1", "Pole B", "Zero 2", "Handle 1", "Handle 2", "Handle 3"] {
    x = if name == "Pole A" or dice.below(3) > 0 { 1000 } else { 1100 }
    is_handle = name.starts_with("Handle")
    if x == 1000 and not (is_handle and is_on_line) { stacked.push(name) }
    kind = if name.starts_with("Pole") { "p" } else { "z" }
    if is_handle {
      handles.push("s.{x}.1000")
    } else {
      marks.push("{kind}.{marks.size / 2}.{x}.1000.1")
    }
  }

  tab = open_scene(marks.join("_"), path: "{handles.join("_")}_s.-2000.0", is_on_line: is_on_line)
  if not is_on_line { tab.focus(role(:button, "The path")) }
  var reached = List<Text>()
  for _ in 0..2 * stacked.size {
    drag(tab, [(1, 1)], is_finger: is_finger)
    reached.push(marked(tab) else "nothing")
  }

  expect reached[..stacked.size].sorted() == stacked.sorted()
  expect reached[..stacked.size] == reached[stacked.size..] and tab.is_disabled("Undo")

  drag(tab, [(1, 1), (3, -2)], is_finger: is_finger)
  expect marked(tab) == reached.last()
  expect tab.count(css("#plane > [transform='translate(100 -100)'][role]")) == stacked.size - 1
}
