// What's selected, and what the keys and a tap then do.
import test_tabs { BrowserTab, css, open_tab, role }

import ./steps { drawn_path, first_value, shown_value, tab_to }

with test_tabs

// The name of the piece that's marked on the plane.
fn marked(tab: BrowserTab) -> Text? {
  if tab.count(css(".selected")) == 0 { return none }
  tab.attribute(css(".selected"), "aria-label")
}

test "after Escape, the keys leave alone the piece that still has the focus" {
  tab = open_tab("/")
  path = drawn_path(tab)
  tab_to(tab, role(:button, "Pole B"))
  for key in ["escape", "o", "delete", "backspace", "left", "enter"] { tab.press(key) }
  expect marked(tab) is none and shown_value(tab) == first_value and tab.is_disabled("Undo")

  tab_to(tab, role(:button, "Handle 1"))
  for key in ["escape", "c", "h"] { tab.press(key) }
  expect tab.count(css(".knob")) == 6 and drawn_path(tab) == path and tab.is_disabled("Undo")
  tab.press("r")
  expect shown_value(tab) == "= (−2 − 4i)π/5"
}

test "undo and redo leave a pole selected, unless it's gone" {
  tab = open_tab("/")
  tab_to(tab, role(:button, "Pole B"))
  for key in ["o", "ctrl+z"] { tab.press(key) }
  expect shown_value(tab) == first_value and marked(tab) == "Pole B"
  expect tab.value("Re") == "1" and tab.value("Im") == "1"
  tab.click("Redo")
  expect shown_value(tab) == "= (8 − 4i)π/5" and marked(tab) == "Pole B"

  for key in ["p", "ctrl+z", "delete"] { tab.press(key) }
  expect marked(tab) is none and tab.count(css(".marker")) == 4 and not tab.is_disabled("Redo")
}
