import test_tabs { css, open_tab, role }

import ./steps {
  checked_value, comparison, drag, first_value, logged, move_to, press_at, shown_value, windings,
}

with test_tabs

test "reversing negates every winding number, and both values" {
  tab = open_tab("/")
  drag(tab, [(0.6, 0.2), (1.8, 1.2)])
  tab.click("Reverse")
  expect windings(tab) == ["−1", "−1", "0"]
  expect tab.texts(css(".halo")) == ["A ↻ −1", "B ↻ −1", "C"]
  expect comparison(tab) == ["−6.283185", "−6.283185"]
  expect logged(tab)[1] == "Pole A: winding +1 → −1. Jumped by (−4 − 8i)π/5"
  tab.press("r")
  expect windings(tab) == ["+1", "+1", "0"]
}

// A new zero at the origin multiplies A's residue by -1.
test "a new zero changes the function, and the log says so" {
  tab = open_tab("/")
  tab.click("Add a zero")
  expect tab.texts(css(".above span")) == ["(z + 3 − i)", "z"]
  expect shown_value(tab) == "= (−2 − 4i)π/5"
  expect logged(tab) == ["Zero 2 was added. Jumped by (−4 − 8i)π/5"]
}

test "new poles keep clear of the path and each other, and stop at eight" {
  tab = open_tab("/")
  for _ in 0..7 { tab.press("p") }
  expect windings(tab).size == 8 and tab.is_disabled("Add a pole")
  expect tab.has_text(css(".verdict"), "They agree.")
}

test "new zeros stop at eight, which leaves room for poles" {
  tab = open_tab("/")
  tab.focus(role(:button, "Pole B"))
  for _ in 0..8 { tab.press("z") }
  expect tab.count(css(".marker.zero")) == 8 and checked_value(tab) != "withheld"
  expect tab.is_disabled("Add a zero") and not tab.is_disabled("Add a pole")
}

test "a whole drag is one step to undo" {
  tab = open_tab("/")
  drag(tab, [(0.6, 0.2), (1, 0), (1.8, 1.2)])
  tab.click("Undo")
  expect shown_value(tab) == first_value and tab.is_disabled("Undo")
  tab.press("ctrl+shift+z")
  expect shown_value(tab) == "= 2π" and logged(tab).size == 3
}

test "keys do nothing in the middle of a drag" {
  tab = open_tab("/")
  tab.click("Reverse")
  press_at(tab, 0.6, 0.2)
  move_to(tab, 1.8, 1.2)
  for key in ["ctrl+z", "p", "r"] {
    tab.press(key)
    expect windings(tab) == ["−1", "−1", "0"]
  }

  tab.pointer_up()
  tab.click("Undo")
  expect windings(tab) == ["−1", "0", "0"]
}
