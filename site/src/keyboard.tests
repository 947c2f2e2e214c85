// All that a mouse can do to the scene has to be possible with the keys alone.
import test_tabs { BrowserTab, css, open_tab, role }

with test_tabs

fn tab_to(tab: BrowserTab, target: Str) {
  for _ in 0..80 {
    if tab.is_focused(target) { return }
    tab.press("tab")
  }

  panic("the Tab key never got there")
}

test "the keys can change the order of a pole that isn't the last mark" {
  tab = open_tab("/")
  tab_to(tab, role(:button, "Pole A"))
  tab.press("enter")
  tab_to(tab, "Order 2")
  tab.press("enter")
  expect tab.texts(css("tbody tr > :first-child"))[0] == "A at −1, order 2"
}

// The path is a circle of radius 1.4 about -0.8 + 0.2i, and its top is between these two handles.
test "the keys can add a handle, and move it" {
  tab = open_tab("/")
  tab_to(tab, role(:button, "Handle 2"))
  tab.press("h")
  expect tab.count(css(".knob")) == 7
  tab.press("up")
  expect tab.attribute(role(:button, "Handle 3"), "transform") == "translate(-80 -165)"
}
