import test_tabs { css, open_tab, role }

import ./steps { click_at, drag, first_value, logged, move_to, press_at, shown_value, windings }

with test_tabs

test "a loop that's drawn clockwise around C replaces the path" {
  tab = open_tab("/")
  tab.click("Draw a path")
  drag(tab, [(0.3, -0.3), (1.7, -0.3), (1.7, -1.7), (0.3, -1.7)])
  expect windings(tab) == ["0", "0", "−1"] and shown_value(tab) == "= 2π"
  expect logged(tab).size == 2 and tab.attribute("Draw a path", "aria-pressed") == "false"
  tab.click("Undo")
  expect shown_value(tab) == first_value
}

test "a click with the pen keeps the old path, and says what to do" {
  tab = open_tab("/")
  tab.press("d")
  click_at(tab, 2, 2)
  expect tab.has_text(css(".toast"), "too short") and tab.is_disabled("Undo")
  expect tab.attribute("Draw a path", "aria-pressed") == "true"
}

test "Escape abandons a stroke" {
  tab = open_tab("/")
  tab.click("Draw a path")
  press_at(tab, 0, 0)
  for (re, im) in [(2.0, 0.0), (2.0, 2.0), (0.0, 2.0)] { move_to(tab, re, im) }
  expect tab.count(css(".stroke")) == 1
  tab.press("escape")
  tab.pointer_up()
  expect tab.count(css(".stroke")) == 0 and tab.is_disabled("Undo")
  tab.click("Reverse")
  expect windings(tab) == ["−1", "0", "0"]
}

test "a handle of the old path can't be changed once a new path is drawn" {
  tab = open_tab("/")
  tab.click("Draw a path")
  tab.focus(role(:button, "Handle 6"))
  drag(tab, [(0.3, -0.3), (1.7, -0.3), (1.7, -1.7), (0.3, -1.7)])
  tab.press(each("c", "delete"))
  expect tab.count(css(".knob")) == 4 and tab.count(css(".selected")) == 0
}
