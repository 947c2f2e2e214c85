import test_tabs { css, open_tab, role }

import ./steps { drag, logged, open_scene }

with test_tabs

test "the log names the pole behind each jump, with the newest first" {
  tab = open_tab("/")
  expect tab.is_visible("No jumps yet. Pull the path across a pole.")
  drag(tab, [(0.6, 0.2), (1, 1), (1.8, 1.2)])
  drag(tab, [(1.8, 1.2), (1.4, -1.8)])
  expect logged(tab) == [
    "Pole C: winding 0 → +1. Jumped by −2π",
    "Pole B: winding +1 → 0. Jumped by (−8 + 4i)π/5",
    "Pole B: winding 0 → +1. Jumped by (8 − 4i)π/5",
  ]
}

test "touching a pole and backing away is no jump" {
  tab = open_tab("/")
  drag(tab, [(0.6, 0.2), (1.03, 1.03)])
  drag(tab, [(1.03, 1.03), (0.6, 0.2)])
  expect logged(tab).is_empty()
}

test "the first jump after clearing the log isn't lost" {
  tab = open_tab("/")
  drag(tab, [(-1, 0), (3, 0)])
  tab.click("Clear")
  expect logged(tab).is_empty()
  drag(tab, [(3, 0), (-1, 0)])
  expect logged(tab) == ["Pole A: winding 0 → +1. Jumped by (2 + 4i)π/5"]
}

// The two residues are opposite, so with both poles in one lobe the value falls from 4πi/3 to 0.
test "a pole that's moved to the other lobe in one step is logged" {
  tab = open_tab("/")
  tab.type("Experiment", "6. A figure of eight")
  drag(tab, [(-1.5, 0), (2.2, 0)])
  expect logged(tab) == ["Pole A: winding −1 → +1. Jumped by −4πi/3"]
}

test "cancelling a pole and uncovering it are logged, and numbered in that order" {
  tab = open_tab("/")
  drag(tab, [(-3, 1), (-1, 0), (-3, 1)])
  expect logged(tab) == [
    "Pole A is no longer cancelled. Zero 1 was moved. Jumped by (2 + 4i)π/5",
    "Pole A was cancelled. Zero 1 was moved. Jumped by (−2 − 4i)π/5",
  ]
  expect tab.attribute(css(".jumps li:first-child"), "value") == "2"
  expect tab.attribute(css(".jumps li:last-child"), "value") == "1"
}

// With the zero at 3 - i, the value around A and B is (-4 - 2i)π/5, of which B adds (-2 + 6i)π/5.
test "a pole isn't blamed for a zero that was moved while the value was withheld" {
  tab = open_tab("/")
  drag(tab, [(0.6, 0.2), (1.03, 1.03)])
  drag(tab, [(-3, 1), (3, -1)])
  drag(tab, [(1.03, 1.03), (1.8, 1.2)])
  expect logged(tab) == ["Pole B: winding 0 → +1. Zero 1 was moved. Jumped by (−6 − 6i)π/5"]
}

// The new pole gets the free name, A, and is put at the origin. So the value goes to (3 + i)π.
test "nor for a pole that was swapped for a new one of the same name" {
  tab = open_tab("/")
  drag(tab, [(0.6, 0.2), (1.03, 1.03)])
  tab.press_in(role(:button, "Pole A"), "delete")
  tab.click("Add a pole")
  drag(tab, [(1.03, 1.03), (1.8, 1.2)])
  expect logged(tab) == ["Pole B: winding 0 → +1. Pole A was moved. Jumped by (13 + i)π/5"]
}

// Each reversal logs all eight poles. A digit is 7.6 pixels wide, and so are the dot and its space.
test "there's room beside each entry for its whole number" {
  set_time_limit(120s)
  poles = List.filled_by(8, index => "p.{index}.{index * 200}.0.1")
  tab = open_scene(poles.join("_"), path: "c.2000.-500_c.2000.500_c.-900.0")
  for reversals in 1..=13 {
    tab.press("r")
    room = tab.bounding_box(css(".jumps li:first-child")).x - tab.bounding_box(role(:log)).x
    expect room >= 7.6 * F64("{8 * reversals}".size + 1)
  }
}
