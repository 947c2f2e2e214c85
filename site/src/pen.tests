import math { pi, tau }
import test_tabs { BrowserTab, css, open_tab, role }

import ./steps {
  checked_value, click_at, drag, drawn_path, first_value, logged, move_to, open_scene, press_at,
  shown_value, small_loop, windings,
}

with test_tabs

test "a loop that's drawn clockwise around C replaces the path" {
  tab = open_tab("/")
  tab.click("Draw a path")
  drag(tab, [(0.3, -0.3), (1.7, -0.3), (1.7, -1.7), (0.3, -1.7)])
  expect windings(tab) == ["0", "0", "−1"] and shown_value(tab) == "= 2π"
  expect logged(tab).size == 2 and tab.attribute("Draw a path", "aria-pressed") == "false"
  tab.click("Undo")
  expect shown_value(tab) == first_value
}

test "a click with the pen keeps the old path, and says what to do" {
  tab = open_tab("/")
  tab.press("d")
  click_at(tab, 2, 2)
  expect tab.has_text(css(".toast"), "too short") and tab.is_disabled("Undo")
  expect tab.attribute("Draw a path", "aria-pressed") == "true"
}

test "Escape abandons a stroke" {
  tab = open_tab("/")
  tab.click("Draw a path")
  press_at(tab, 0, 0)
  for (re, im) in [(2.0, 0.0), (2.0, 2.0), (0.0, 2.0)] { move_to(tab, re, im) }
  expect tab.count(css(".stroke")) == 1
  tab.press("escape")
  tab.pointer_up()
  expect tab.count(css(".stroke")) == 0 and tab.is_disabled("Undo")
  tab.click("Reverse")
  expect windings(tab) == ["−1", "0", "0"]
}

test "a handle of the old path can't be changed once a new path is drawn" {
  tab = open_tab("/")
  tab.click("Draw a path")
  tab.focus(role(:button, "Handle 6"))
  drag(tab, [(0.3, -0.3), (1.7, -0.3), (1.7, -1.7), (0.3, -1.7)])
  tab.press(each("c", "delete"))
  expect tab.count(css(".knob")) == 4 and tab.count(css(".selected")) == 0
}

// These two give the places that a steady hand passes, about 0.1 apart.
fn straight(from_re: F64, to_re: F64, im: F64) -> List<(F64, F64)> {
  moves = ((to_re - from_re).abs() * 10.0).ceil().to_int_clamped()
  List.filled_by(moves + 1, i => (from_re + (to_re - from_re) * F64(i) / F64(moves), im))
}

fn around(radius: F64, from: F64, to: F64) -> List<(F64, F64)> {
  moves = ((to - from).abs() * radius * 10.0).ceil().to_int_clamped()
  angles = List.filled_by(moves + 1, i => from + (to - from) * F64(i) / F64(moves))
  angles.map(angle => (radius * angle.cos(), radius * angle.sin()))
}

// Returns the winding numbers and then the value, which the sampling has to agree with.
fn draw(tab: BrowserTab, places: [(F64, F64)]) -> List<Text> {
  tab.click("Draw a path")
  drag(tab, places)
  windings(tab) + [checked_value(tab)]
}

test "a drawn Feynman contour passes between the poles" {
  set_time_limit(120s)
  (tab, radius) = (open_tab("/"), each(2.2, 1.9))
  tab.type("Experiment", "3. The Feynman propagator")
  expect draw(tab, straight(-radius, radius, 0) + around(radius, 0, -pi))
    == ["−1", "0", "= (4 − 24i)π/37"]
}

test "a drawn semicircle is closed by a straight line" {
  set_time_limit(120s)
  tab = open_tab("/")
  tab.type("Experiment", "2. A real integral")
  expect draw(tab, around(2.5, 0, pi)) == ["+1", "0", "= π"]
  expect draw(tab, around(2.5, 0, -pi)) == ["0", "−1", "= π"]
}

test "a drawn keyhole leaves out the pole in its eye" {
  set_time_limit(120s)
  tab = open_scene("p.0.0.0.1_p.1.-1000.0.1")
  (outer, inner) = ((0.15 / 2.4).asin(), (0.15 / 0.25).asin())
  keyhole = around(2.4, outer, tau - outer)
    + straight(2.395, 0.2, -0.15)
    + around(0.25, tau - inner, inner)
    + straight(0.2, 2.395, 0.15)
  expect draw(tab, keyhole) == ["0", "+1", "= −2πi"]
}

test "a loop that the path can't follow keeps the old path, and says why" {
  set_time_limit(120s)
  tab = open_scene("p.0.0.0.1_p.1.3900.0.1", path: small_loop)
  path = drawn_path(tab)
  tab.click("Draw a path")
  drag(tab, [(3, -1), (4.3, -1), (4.3, 1), (3, 1)])
  expect tab.has_text(css(".toast"), "That loop leaves the board to pass a pole")
  drag(tab, List.filled_by(90, i => [(1.0, -1.0), (0.0, 1.0), (-1.0, -1.0)][i % 3]))
  expect tab.has_text(css(".toast"), "That loop needs more than 40 handles")
  expect drawn_path(tab) == path and tab.is_disabled("Undo")
  expect tab.attribute(css(".stroke"), "points") == ""
  expect tab.attribute("Draw a path", "aria-pressed") == "true"
}

test "a loop that runs through a pole is still drawn" {
  expect draw(open_tab("/"), [(1, 1), (3, 1), (3, -2), (0, -2), (0, 1)])
    == ["0", "too close", "−1", "withheld"]
}
