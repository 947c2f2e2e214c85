// All that a mouse can do to the scene has to be possible with the keys alone.
import random
import test_tabs { BrowserTab, css, open_tab, role, wait }

import ./grid { Point }
import ./helpers { some_scene }
import ./link
import ./steps {
  checked_value, first_value, logged, marked, open_scene, shown_value, tab_to, windings,
}

with test_tabs

test "the arrow keys slide the path past a pole" {
  tab = open_tab("/")
  tab.focus(role(:button, "The path"))
  for _ in 0..5 { tab.press("shift+up") }
  expect shown_value(tab) == "withheld"
  tab.press("up")
  expect windings(tab) == ["0", "0", "0"]
  expect logged(tab) == ["Pole A: winding +1 → 0. Jumped by (−2 − 4i)π/5"]
}

test "each arrow key moves a mark 0.05 in its own direction" {
  tab = open_tab("/")
  tab.focus(role(:button, "Pole B"))
  moves = [("right", "1.05 1"), ("down", "1.05 0.95"), ("left", "1 0.95"), ("up", "1 1")]
  for (key, place) in moves {
    tab.press(key)
    expect "{tab.value("Re")} {tab.value("Im")}" == place
  }
}

test "an arrow key does nothing with Alt or Ctrl" {
  tab = open_tab("/")
  tab.focus(role(:button, "Pole B"))
  for key in ["alt+up", "ctrl+up"] { tab.press(key) }
  expect marked(tab) == "Pole B" and tab.value("Re") == "1" and tab.value("Im") == "1"
  expect tab.is_disabled("Undo") and checked_value(tab) == first_value
}

test "the arrow keys still move what's selected after an undo" {
  tab = open_tab("/")
  tab.focus(role(:button, "Pole A"))
  for key in ["up", "ctrl+z", "left"] { tab.press(key) }
  expect tab.value("Re") == "-1.05" and tab.value("Im") == "0"
}

test "the keys can change the order of a pole that isn't the last mark" {
  tab = open_tab("/")
  tab_to(tab, role(:button, "Pole A"))
  tab.press("enter")
  tab_to(tab, "Order 2")
  tab.press("enter")
  expect tab.texts(css("tbody tr > :first-child"))[0] == "A at −1, order 2"
}

// The path is a circle of radius 1.4 about -0.8 + 0.2i, and its top is between these two handles.
test "the keys can add a handle, and move it" {
  tab = open_tab("/")
  tab_to(tab, role(:button, "Handle 2"))
  tab.press("h")
  expect tab.count(css(".knob")) == 7
  tab.press("up")
  expect tab.attribute(role(:button, "Handle 3"), "transform") == "translate(-80 -165)"
}

fn type_place(tab: BrowserTab, at: Point) {
  tab.press("enter")
  for (field, steps) in [("Re", at.x), ("Im", at.y)] {
    expect tab.is_focused(field)
    tab.type(field, "{F64(steps) / 1000.0}")
    tab.press("tab")
  }
}

test "the keys alone can build a scene from scratch" {
  set_time_limit(240s)
  var dice = random.new(each(1, 2))
  wanted = some_scene(edit dice)
  tab = open_tab("/")
  for name in ["Pole A", "Pole B", "Pole C", "Zero 1"] + List.filled(3, "Handle 1") {
    tab_to(tab, role(:button, name))
    tab.press("delete")
  }

  for index, handle in wanted.contour.handles {
    if index < 3 { tab_to(tab, role(:button, "Handle {index + 1}")) } else { tab.press("h") }
    if handle.is_corner { tab.press("c") }
    type_place(tab, handle.at)
  }

  for mark in wanted.marks {
    tab.press(if mark.name.kind == :pole { "p" } else { "z" })
    type_place(tab, mark.at)
    tab_to(tab, "Order {mark.order}")
    tab.press("enter")
  }

  wait(300ms)
  expect tab.address() == "/#{link.encode(wanted)}"
}

test "H adds nothing to a path that has all 40 handles" {
  handles = List.filled_by(40, i => "c.{i * 50}.{i % 2 * 500}")
  tab = open_scene("", path: handles.join("_"))
  tab.press_in(role(:button, "Handle 40"), "h")
  expect tab.count(css(".knob")) == 40 and tab.is_disabled("Undo")
}
