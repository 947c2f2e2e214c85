import test_tabs { BrowserTab, css, open_tab, role, wait }

import ./steps {
  click_at, drag, drawn_path, first_value, flip_switch, logged, move_to, press_at, shown_value,
  windings,
}

with test_tabs

fn open_real_integral() -> BrowserTab {
  tab = open_tab("/")
  tab.type("Experiment", "2. A real integral")
  tab
}

test "the line and its arc take the closed path's place, which comes back unchanged" {
  tab = open_real_integral()
  closed = drawn_path(tab)
  tab.focus(role(:button, "Handle 3"))
  flip_switch(tab)
  expect tab.count(css(".knob, .curve, .routes")) == 0
  expect tab.is_disabled("Draw a path") and tab.is_disabled("Walk it")
  expect tab.attribute(css(".real-line .line:not(.arc)"), "points") == "-397,0 397,0"
  expect (tab.attribute(css(".arc"), "points") else "").contains(" 0,-297 ")
  tab.click("Close below")
  expect (tab.attribute(css(".arc"), "points") else "").contains(" 0,297 ")

  drag(tab, [(0, 2.6), (1, 2)])
  drag(tab, [(-3, -2), (-2, -1)])
  click_at(tab, 1, 0)
  for key in ["up", "delete", "h", "c", "d", "r"] { tab.press(key) }
  expect shown_value(tab) == "= −π"
  flip_switch(tab)
  expect drawn_path(tab) == closed and tab.count(css(".knob")) == 3 and shown_value(tab) == "= π"
}

test "the line runs left to right, though the closed path was reversed" {
  tab = open_real_integral()
  tab.click("Reverse")
  flip_switch(tab)
  expect shown_value(tab) == "= π" and logged(tab).is_empty()
}

test "the keys work the switch and the arc, and each is a step to undo" {
  tab = open_real_integral()
  tab.press_in(role(:switch), "space")
  tab.press("tab")
  tab.press("tab")
  tab.press("enter")
  expect windings(tab) == ["0", "−1"]
  tab.press("a")
  expect windings(tab) == ["+1", "0"]
  tab.press("ctrl+z")
  expect tab.attribute("Close below", "aria-pressed") == "true"
  tab.press("r")
  tab.press("l")
  tab.press("ctrl+z")
  expect tab.is_checked(role(:switch)) and shown_value(tab) == "= −π" and logged(tab).is_empty()
  for _ in 0..3 { tab.press("ctrl+z") }
  expect not tab.is_checked(role(:switch)) and logged(tab).is_empty()
}

test "a finger works the switch and the arc, and drags a pole onto the axis" {
  tab = open_real_integral()
  tab.tap(role(:switch))
  tab.tap("Close below")
  drag(tab, [(0, 1), (0.01, 0.02)], is_finger: true)
  tab.tap("Pole A: −iε")
  expect windings(tab) == ["−1", "−1"]

  // The finger slides there in steps, so the last value shown was 2π/1.15, with A at 0.15i.
  expect logged(tab) == ["Pole A: above → below. Jumped by −40π/23"]
}

test "the line ends a walk and puts the pen down, however it's turned on" {
  tab = open_tab("/")
  tab.set_frame_rate(5)
  flip_switch(tab)
  flip_switch(tab)
  tab.click("Walk it")
  tab.click("Draw a path")
  if each(false, true) { flip_switch(tab) } else { tab.click("Undo") }
  expect tab.count(css(".toolbar [aria-pressed=true], .walker, .stroke")) == 0
}

test "a link to the line that comes mid-stroke ends the stroke" {
  tab = open_tab("/")
  tab.click("Draw a path")
  press_at(tab, 0, 1)
  move_to(tab, 2, 1)
  tab.visit("/#p.0.0.1000.1_s.900.0_s.0.900_s.-900.0_line_twice")
  move_to(tab, 2, -2)
  tab.pointer_up()
  wait(300ms)
  expect tab.address() == "/#p.0.0.1000.1_s.900.0_s.0.900_s.-900.0_line_twice"
}

test "a second finger can't flip the switch during a drag" {
  tab = open_tab("/")
  press_at(tab, 0.6, 0.2)
  move_to(tab, 0.5, 0.2)
  tab.press_in(role(:switch), "space")
  tab.pointer_up()
  expect not tab.is_checked(role(:switch)) and shown_value(tab) == first_value
}
