// Circle it, played on the page.
import test_tabs { BrowserTab, css, open_tab, role, wait }

import ./helpers { point }
import ./sight { handles }
import ./steps {
  checked_value, click_at, drag, drawn_path, first_value, flip_switch, logged, marked, move_to,
  open_scene, press_at, reasons, shown_value, windings,
}

with test_tabs

fn circle(tab: BrowserTab, pole: Str) {
  tab.focus(role(:button, "Pole {pole}"))
  tab.click(role(:button, "Circle it"))
}

test "circling B shows its own contribution, and one undo brings back the old path" {
  tab = open_tab("/")
  (old_path, formula) = (drawn_path(tab), tab.texts(css(".formula")))
  click_at(tab, 1, 1)
  tab.click("Circle it")
  expect handles(tab).map(handle => handle.at) == [
    point(1.5, 1), point(1.25, 1.433), point(0.75, 1.433), point(0.5, 1), point(0.75, 0.567),
    point(1.25, 0.567),
  ]
  expect windings(tab) == ["0", "+1", "0"] and checked_value(tab) == "= (8 − 4i)π/5"
  expect logged(tab).reversed() == [
    "Pole A: winding +1 → 0. Jumped by (−2 − 4i)π/5",
    "Pole B: winding 0 → +1. Jumped by (8 − 4i)π/5",
  ]
  expect marked(tab) == "Pole B"
  expect tab.texts(css(".formula")) == formula
  tab.click("Undo")
  expect drawn_path(tab) == old_path
    and checked_value(tab) == first_value
    and tab.is_disabled("Undo")
}

test "O turns a reversed circle counterclockwise, and a second O does nothing" {
  tab = open_tab("/")
  circle(tab, "B")
  tab.click("Reverse")
  expect checked_value(tab) == "= (−8 + 4i)π/5" and logged(tab).size == 3
  tab.press("o")
  (path, log) = (drawn_path(tab), logged(tab))
  expect log.size == 4 and log[0] == "Pole B: winding −1 → +1. Jumped by (16 − 8i)π/5"
  tab.press("o")
  expect drawn_path(tab) == path and logged(tab) == log and checked_value(tab) == "= (8 − 4i)π/5"
  tab.click("Undo")
  expect checked_value(tab) == "= (−8 + 4i)π/5"
}

test "a path that went twice around goes once, and the circle is kept in the address" {
  tab = open_tab("/")
  tab.type("Experiment", "5. Twice around")
  circle(tab, "A")
  expect checked_value(tab) == "= 2πi"
    and logged(tab) == ["Pole A: winding +2 → +1. Jumped by −2πi"]
  wait(300ms)
  other = open_tab(tab.address())
  expect handles(other).size == 6
    and handles(other) == handles(tab)
    and checked_value(other) == "= 2πi"
}

test "the circle goes halfway to a pole that's near" {
  tab = open_scene("p.0.0.0.1_p.1.600.0.1")
  circle(tab, "A")
  expect handles(tab)[0].at == point(0.3, 0) and checked_value(tab) == "= −10πi/3"
  circle(tab, "B")
  expect handles(tab)[0].at == point(0.9, 0) and checked_value(tab) == "= 10πi/3"
}

test "poles at one place are circled as one" {
  tab = open_scene("p.0.0.0.1_p.1.0.0.1_p.2.2000.0.1")
  circle(tab, each("A", "B"))
  expect handles(tab)[0].at == point(0.5, 0) and checked_value(tab) == "= −πi/2"
  expect tab.texts(css(".halo")) == ["A+B ↺ +1", "C"]
}

test "poles at one place get one entry in the log" {
  tab = open_scene("p.0.0.0.1_p.1.0.0.1_p.2.2000.0.1")
  circle(tab, "C")
  tab.click("Clear")
  circle(tab, "A")
  expect checked_value(tab) == "= −πi/2"
  expect logged(tab).reversed()
    == ["Pole A+B: winding 0 → +1. Jumped by −πi/2", "Pole C: winding +1 → 0. Jumped by −πi/2"]
}

test "a cancelled pole isn't in the way, and can be circled, but a zero can't" {
  tab = open_scene("p.0.0.0.1_p.1.800.0.1_z.0.800.0.1")
  circle(tab, "A")
  expect handles(tab)[0].at == point(0.5, 0) and checked_value(tab) == "= 2πi"
  circle(tab, "B")
  expect handles(tab)[0].at == point(1.2, 0) and checked_value(tab) == "= 0"
  circle(tab, "A")
  tab.focus(role(:button, "Zero 1"))
  tab.press("o")
  expect not tab.is_visible("Circle it") and handles(tab)[0].at == point(0.5, 0)
}

test "with a handle, the path or nothing selected, there's no button and O does nothing" {
  tab = open_tab("/")
  if each(some("Handle 1"), some("The path"), none) is some(piece) {
    tab.focus(role(:button, piece))
  }

  tab.press("o")
  expect not tab.is_visible("Circle it") and tab.is_disabled("Undo")
}

test "the circle is an ordinary path, which stays behind when its pole moves" {
  tab = open_tab("/")
  circle(tab, "B")
  path = drawn_path(tab)
  drag(tab, [(1, 1), (2, 1)])
  expect drawn_path(tab) == path and checked_value(tab) == "= 0"
  drag(tab, [(1.5, 1), (2.6, 1)])
  expect handles(tab)[0].at == point(2.6, 1) and windings(tab) == ["0", "+1", "0"]
}

test "the circle goes around a place that's just been typed" {
  tab = open_tab("/")
  click_at(tab, 1, 1)
  tab.type("Re", "2.345")
  tab.click("Circle it")
  expect handles(tab)[0].at == point(2.845, 1) and windings(tab) == ["0", "+1", "0"]
}

test "O does nothing while a pole is being dragged" {
  tab = open_tab("/")
  path = drawn_path(tab)
  press_at(tab, 1, 1)
  move_to(tab, 2, 1)
  tab.press("o")
  tab.pointer_up()
  expect drawn_path(tab) == path
}

test "Circle it is off while the real line is on" {
  tab = open_tab("/")
  path = drawn_path(tab)
  flip_switch(tab)
  tab.press_in(role(:button, "Pole B"), "o")
  expect tab.is_disabled("Circle it") and tab.is_checked(role(:switch))
  flip_switch(tab)
  expect drawn_path(tab) == path and not tab.is_disabled("Circle it")
}

test "near the edge the circle is smaller, and can still be shared" {
  tab = open_scene("p.0.3700.-2500.1")
  circle(tab, "A")
  expect handles(tab)[0].at == point(3.9, -2.5) and checked_value(tab) == "= 2πi"
  wait(300ms)
  expect handles(open_tab(tab.address())) == handles(tab)
}

test "where there's no room for a circle, the path stays and the page says why" {
  tab = open_scene("p.0.3900.2900.1_p.1.0.1000.1_p.2.1.1000.1")
  circle(tab, "A")
  expect tab.is_visible("Pole A is too near the edge for a circle. Move it further in.")
  circle(tab, "B")
  expect tab.is_visible("Pole B is too near another pole for a circle. Move them apart.")
  expect handles(tab).size == 3 and tab.is_disabled("Undo")
}

test "a circle between two poles that are very near is too close to both" {
  tab = open_scene("p.0.0.-1000.1_p.1.150.-1000.1")
  circle(tab, "A")
  expect handles(tab)[0].at == point(0.075, -1)
    and shown_value(tab) == "withheld"
    and logged(tab).is_empty()
  expect reasons(tab) == ["The path is too close to poles A and B."]
}
