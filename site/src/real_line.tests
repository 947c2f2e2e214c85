// The real line, played on the page: its amounts, its choices, its warnings and its log.
import test_tabs { BrowserTab, css, open_tab, role, wait }

import ./steps {
  adds, checked_value, comparison, drawn_path, flip_switch, logged, open_scene, reasons,
  shown_value, windings,
}

with test_tabs

// The loop, the arc and the line, which is the page's value. All three are withheld together.
fn amounts(tab: BrowserTab) -> List<Text> {
  (shown, value) = (tab.texts(css(".amounts b")), checked_value(tab))
  expect if shown[2] == "withheld" {
    value == "withheld" and shown == List.filled(3, "withheld")
  } else {
    value == "= {shown[2]}"
  }

  shown
}

fn line(tab: BrowserTab) -> Text { amounts(tab)[2] }
fn asks_for_symmetry(tab: BrowserTab) -> Bool { tab.has_text(css(".readout"), "symmetric limits") }

fn signs(tab: BrowserTab) -> List<Text> { tab.texts(css(".formula > :is(.principal, .sign)")) }

fn type_place(tab: BrowserTab, mark: Str, re: Str, im: Str) {
  tab.focus(role(:button, mark))
  for (field, number) in [("Re", re), ("Im", im)] {
    tab.type(field, number)
    tab.press("enter")
  }
}

test "a real integral is π whichever way it's closed" {
  tab = open_tab("/")
  tab.type("Experiment", "2. A real integral")
  closed = drawn_path(tab)
  flip_switch(tab)
  expect windings(tab) == ["+1", "0"] and amounts(tab) == ["π", "0", "π"]
  expect not asks_for_symmetry(tab)
  tab.click("Close below")
  expect windings(tab) == ["0", "−1"] and line(tab) == "π" and logged(tab).is_empty()
  flip_switch(tab)
  expect tab.count(css(".knob")) == 3 and drawn_path(tab) == closed and shown_value(tab) == "= π"
}

test "with one pole the arc adds half a turn, and with a zero too there's no value" {
  tab = open_scene("p.0.0.1000.1", is_on_line: true)
  expect amounts(tab) == ["2πi", "πi", "πi"] and asks_for_symmetry(tab)
  tab.click("Close below")
  expect amounts(tab) == ["0", "−πi", "πi"]
  expect tab.texts(css(".limits > :not(.sr-only)")) == ["−∞", "∞"]
  tab.click("Reverse")
  expect windings(tab) == ["0"] and amounts(tab) == ["0", "πi", "−πi"]
  expect tab.texts(css(".limits > :not(.sr-only)")) == ["∞", "−∞"]
  expect logged(tab) == ["The line was reversed. Jumped by −2πi"]
  tab.click("Add a zero")
  expect line(tab) == "withheld" and reasons(tab) == ["f doesn’t fall off at infinity."]
  expect logged(tab).size == 1 and not asks_for_symmetry(tab)
}

test "Feynman's choices give the exact limit, and a change of side is logged" {
  tab = open_scene("p.0.1500.0.1_p.1.-1500.0.1", is_on_line: true)
  expect line(tab) == "withheld" and reasons(tab) == ["The path is too close to poles A and B."]
  tab.click("Pole A: −iε")
  tab.click("Pole B: +iε")
  expect windings(tab) == ["0", "+1"] and line(tab) == "−2πi/3"
  expect comparison(tab)[1] == "−2.094395i"

  // The path goes over A and under B, and the picture's y points down.
  drawn = tab.attribute(css(".real-line .line:not(.arc)"), "points") else ""
  expect drawn.contains(" 150,-20 ") and drawn.contains(" -150,20 ")

  tab.click("Pole B: −iε")
  expect line(tab) == "0" and logged(tab) == ["Pole B: above → below. Jumped by 2πi/3"]
  tab.click("Undo")
  expect line(tab) == "−2πi/3" and tab.attribute("Pole B: +iε", "aria-pressed") == "true"
}

test "a principal value lies halfway between the two detours, and it's all kept in the address" {
  tab = open_scene("p.0.0.0.1_p.1.0.1000.1", is_on_line: true)
  tab.click("Pole A: principal value")
  expect windings(tab) == ["on the path", "+1"] and adds(tab) == ["−π", "2π"] and line(tab) == "π"
  tab.click("Close below")
  expect windings(tab) == ["on the path", "0"] and adds(tab) == ["π", "0"] and line(tab) == "π"
  tab.click("Pole A: +iε")
  expect line(tab) == "0" and logged(tab) == ["Pole A: on the path → above. Jumped by −π"]
  tab.click("Pole A: −iε")
  expect line(tab) == "2π" and logged(tab)[0] == "Pole A: above → below. Jumped by 2π"

  wait(300ms)
  other = open_tab(tab.address())
  expect other.is_checked(role(:switch)) and line(other) == "2π"
  expect other.texts(css(".line-panel [aria-pressed=true]")) == ["below", "−iε", "none"]
}

test "the integral is marked PV while a pole is on the path" {
  tab = open_scene("p.0.0.0.1.principal_p.1.0.1000.1", is_on_line: true)
  expect signs(tab) == ["PV", "∫"] and line(tab) == "π"
  tab.click("Pole A: −iε")
  expect signs(tab) == ["∫"] and line(tab) == "2π"
  tab.click("Pole B: principal value")
  expect signs(tab) == ["∫"] and line(tab) == "2π"
  tab.click("Pole A: principal value")
  flip_switch(tab)
  expect signs(tab) == ["∮"]
}

test "the PV mark follows the windings, and not the choices or the value" {
  double = open_scene("p.0.0.0.2.principal_p.1.0.1000.1", is_on_line: true)
  expect windings(double)[0] == "on the path" and line(double) == "withheld"
  expect signs(double) == ["PV", "∫"]
  for other in ["z.0.0.0.1", "p.2.0.0.1.plus", "p.2.0.0.1"] {
    expect signs(open_scene("p.0.0.0.1.principal_p.1.0.1000.1_{other}", is_on_line: true)) == ["∫"]
  }
}

test "a double pole has no principal value until a zero makes it simple" {
  tab = open_scene("p.0.0.0.2.minus_p.1.0.1000.1", is_on_line: true)
  expect line(tab) == "−2πi"
  tab.click("Pole A: principal value")
  expect line(tab) == "withheld" and reasons(tab) == ["There’s no principal value at pole A."]
  expect tab.has_text(role(:alert), "order there is over 1") and adds(tab)[0] == "?"
  tab.click("Add a zero")
  type_place(tab, "Zero 1", "0", "0")
  expect line(tab) == "π"
}

test "poles at one place pinch the path if their choices differ, unless they're cancelled" {
  tab = open_scene("p.0.0.0.1.minus_p.1.0.0.1.minus_p.2.0.1000.1", is_on_line: true)
  expect line(tab) == "−2πi"
  tab.tap("Pole A: +iε")
  expect line(tab) == "withheld" and reasons(tab) == ["Poles A+B pinch the path."]
  expect windings(tab) == ["pinched", "+1"]
  tab.click("Add a zero")
  tab.click("Order 2")
  type_place(tab, "Zero 1", "0", "0")
  expect tab.texts(css("tbody tr > :first-child")) == ["C at i"] and line(tab) == "πi"
}

test "the plane and the table agree on which poles are enclosed, and which are blamed" {
  counted = "p.0.-3000.1000.1_p.1.-3000.-1000.1_p.2.-2000.0.1.principal"
  blamed = "p.3.-1000.0.2.principal_p.4.1000.0.1.plus_p.5.1000.0.1.minus_p.6.2000.0.1"
  tab = open_scene("{counted}_{blamed}", is_on_line: true)
  expect tab.texts(css(".halo.enclosed")) == ["A ↺ +1", "C"]
  expect tab.texts(css("tbody .enclosed")) == ["A", "+1", "C", "on the path"]
  expect tab.texts(css(".halo.blamed")) == ["D", "E+F", "G"]
  expect tab.texts(css("tbody .blamed")) == ["on the path", "pinched", "too close"]

  // Only C is on the axis with a choice that lets the line pass, so only C has no zone.
  expect tab.texts(css(".halo:not(:has(.zone))")) == ["C"]
}

test "no choice helps a pole that's just off the axis, or matters to one that's clear of it" {
  tab = open_scene("p.0.1000.99.1.plus_p.1.0.-1000.1", is_on_line: true)
  expect line(tab) == "withheld" and reasons(tab) == ["The path is too close to pole A."]
  type_place(tab, "Pole A", "1", "0.1")
  for choice in ["+iε", "−iε", "principal value", "none"] {
    tab.click("Pole A: {choice}")
    expect line(tab) == "(220 + 200i)π/221" and logged(tab).is_empty()
    expect comparison(tab)[0] == "3.127377 + 2.84307i"
  }
}

test "a choice is remembered while the switch is off, but doesn't count" {
  tab = open_tab("/")
  tab.type("Experiment", "2. A real integral")
  flip_switch(tab)
  type_place(tab, "Pole A", "0", "0")
  tab.press_in("Pole A: −iε", "enter")
  expect line(tab) == "0"
  flip_switch(tab)
  expect shown_value(tab) == "withheld" and reasons(tab) == ["The path is too close to pole A."]
  flip_switch(tab)
  expect tab.attribute("Pole A: −iε", "aria-pressed") == "true" and line(tab) == "0"
}

test "every reason that applies is shown" {
  poles = "p.0.-3000.0.1_p.1.0.0.1.plus_p.2.0.0.1.minus_p.3.2000.0.2.principal"
  tab = open_scene("{poles}_z.0.0.2000.3_z.1.0.2000.2", is_on_line: true)
  expect reasons(tab) == [
    "The path is too close to pole A.",
    "Poles B+C pinch the path.",
    "There’s no principal value at pole D.",
    "f doesn’t fall off at infinity.",
  ]
}

test "two poles on each side give the same line, from whichever two the arc closes around" {
  tab = open_scene("p.0.0.1000.1_p.1.0.-1000.1_p.2.0.2000.1_p.3.0.-2000.1", is_on_line: true)
  expect line(tab) == "π/6" and adds(tab) == ["π/3", "0", "−π/6", "0"]
  tab.click("Close below")
  expect line(tab) == "π/6" and adds(tab) == ["0", "π/3", "0", "−π/6"]
}

test "reversing negates a principal value, and moving the arc then changes only the shares" {
  tab = open_scene("p.0.0.0.1.principal_p.1.0.1000.1", is_on_line: true)
  tab.click("Reverse")
  log: List<Text> = ["The line was reversed. Jumped by −2π"]
  expect windings(tab) == ["on the path", "−1"] and adds(tab) == ["π", "−2π"]
  expect line(tab) == "−π" and signs(tab) == ["PV", "∫"] and logged(tab) == log
  tab.click("Close below")
  expect adds(tab) == ["−π", "0"]
  expect line(tab) == "−π" and signs(tab) == ["PV", "∫"] and logged(tab) == log
}

test "the arc and the direction are remembered while the switch is off, but the log isn't" {
  tab = open_tab("/")
  tab.type("Experiment", "2. A real integral")
  flip_switch(tab)
  tab.click("Close below")
  tab.click("Reverse")
  flip_switch(tab)
  expect checked_value(tab) == "= π"
  flip_switch(tab)
  expect tab.attribute("Close below", "aria-pressed") == "true" and windings(tab) == ["0", "+1"]
  expect line(tab) == "−π" and logged(tab).is_empty()
}

test "a pole's choice is removed with it, and comes back with an undo but not with a new pole" {
  tab = open_tab("/")
  tab.type("Experiment", "4. Retarded and advanced")
  tab.focus(role(:button, "Pole A"))
  tab.click("Remove")
  expect amounts(tab) == ["2πi", "πi", "πi"]
  expect logged(tab) == ["Pole A was removed. Jumped by 5πi/3"]
  tab.click("Undo")
  expect tab.attribute("Pole A: −iε", "aria-pressed") == "true" and line(tab) == "−2πi/3"
  tab.click("Redo")
  tab.click("Add a pole")
  expect tab.texts(css("tbody tr > :first-child"))[0] == "A at −i"
  expect tab.attribute("Pole A: none", "aria-pressed") == "true" and line(tab) == "(8 − 12i)π/13"
}
