import test_tabs { css, open_tab, role }

import ./steps { click_at, drag, drawn_path, first_value, logged, shown_value, windings }

with test_tabs

test "typing a pole onto a zero cancels it" {
  tab = open_tab("/")
  tab.focus(role(:button, "Pole B"))
  expect tab.value("Re") == "1" and tab.value("Im") == "1"
  tab.type("Re", "−3,0")
  tab.press("enter")
  expect tab.is_visible("B cancelled")
}

test "a typed place is rounded to the nearest 0.001" {
  expect parse_steps("0.1236", board_x) == 124 and parse_steps("0.1234", board_x) == 123
  expect parse_steps("-0.1236", board_x) == -124
  expect parse_steps("3.9004", board_x) == 3900 and parse_steps("3.9006", board_x) is none
}

test "a field doesn't keep a number that was rounded away" {
  tab = open_tab("/")
  tab.focus(role(:button, "Pole B"))
  tab.type("Re", "1.0004")
  tab.press("enter")
  expect tab.value("Re") == "1"
}

test "once a number is accepted, the field says just where the pole is" {
  tab = open_tab("/")
  tab.focus(role(:button, "Pole B"))
  for typed in ["2", "2.0004", "1.9996", " 2,0 ", "2e0", "−0.0004", "0.0004", "3.9004", "3.8999"] {
    tab.type("Re", typed)
    tab.press("enter")
    expect tab.texts(css("tbody tr > :first-child"))[1].replace("at i", "at 0 + i")
      == "B at {tab.value("Re")} + i"
  }
}

test "a place that isn't on the board is refused, with a reason" {
  tab = open_tab("/")
  tab.focus(role(:button, "Pole A"))
  for typed in ["", "i", "3", "1e300", "NaN"] {
    tab.type("Im", typed)
    tab.press("enter")
    expect tab.is_visible("Im has to be a number from −2.9 to 2.9.")
    expect shown_value(tab) == first_value
  }

  tab.focus(role(:button, "Pole B"))
  expect tab.value("Im") == "1" and tab.count(css(".problem")) == 0
}

test "what's been typed is kept when the next press is on the plane" {
  tab = open_tab("/")
  click_at(tab, -1, 0)
  tab.type("Re", "3")
  drag(tab, [(1, 1), (0, 0.5)])
  expect tab.texts(css("tbody tr > :first-child")) == ["A at 3", "B at 0.5i", "C at 1 − i"]
  expect tab.value("Re") == "0" and tab.value("Im") == "0.5"
}

test "what's been typed is kept when a finger taps the plane" {
  tab = open_tab("/")
  click_at(tab, -1, 0)
  tab.type("Re", "3")
  drag(tab, [(1, 1)], is_finger: true)
  expect tab.texts(css("tbody tr > :first-child"))[0] == "A at 3"
}

test "what's been typed is kept, whatever is done on the plane next" {
  set_time_limit(240s)
  (is_finger, has_pen, is_drag) = (each(false, true), each(false, true), each(false, true))
  (re, im) = each((1.0, 1.0), (0.6, 0.2), (-3.0, -2.0))
  tab = open_tab("/")
  if has_pen { tab.click("Draw a path") }
  tab.focus(role(:button, "Pole A"))
  tab.type("Re", "3")

  route = [(re, im), (re + 1.5, im), (re + 1.5, im - 0.8)]
  drag(tab, route[..if is_drag { 3 } else { 1 }], is_finger: is_finger)
  expect tab.texts(css("tbody tr > :first-child"))[0] == "A at 3"
}

// With A doubled, its residue is the slope of (z + 3 - i) / (z² - 2z + 2) at -1, or (13 - 4i) / 25.
test "a pole's order can be raised, and the pole removed" {
  tab = open_tab("/")
  tab.focus(role(:button, "Pole A"))
  tab.click("Order 2")
  expect tab.texts(css("tbody tr"))[0] == "A at −1, order 2 +1 0.52 − 0.16i (8 + 26i)π/25"
  tab.click("Remove")
  expect logged(tab) == [
    "Pole A was removed. Jumped by (−8 − 26i)π/25",
    "Pole A now has order 2. Jumped by (−2 + 6i)π/25",
  ]
}

test "with no poles left, the page says why the value is 0" {
  tab = open_tab("/")
  for name in ["Pole A", "Pole B", "Pole C", "Zero 1"] {
    tab.press_in(role(:button, name), "delete")
  }

  expect shown_value(tab) == "= 0" and tab.texts(css(".fraction")) == ["1"]
  expect tab.is_visible("This function has no poles, so every closed path gives 0.")
}

test "the last three handles can't be removed" {
  tab = open_tab("/")
  for _ in 0..5 { tab.press_in(role(:button, "Handle 1"), "backspace") }
  expect tab.count(css(".knob")) == 3 and tab.is_disabled("Remove")
}

test "the path runs straight between two corners" {
  tab = open_tab("/")
  for name in ["Handle 5", "Handle 6"] {
    expect not drawn_path(tab).contains(" -80,101.2 ")
    tab.focus(role(:button, name))
    tab.click("Corner")
  }

  expect drawn_path(tab).contains(" -80,101.2 ")
}
