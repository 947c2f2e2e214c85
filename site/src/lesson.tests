import test_tabs { css, open_tab }

import ./steps { comparison, drag, first_value, flip_switch, logged, shown_value, windings }

with test_tabs

test "each experiment opens with the value that was worked out for it by hand" {
  tab = open_tab("/")
  answers: List<Text> = [
    "+1 0 = π",
    "−1 0 = (4 − 24i)π/37",
    "0 +1 = −2πi/3",
    "+2 = 4πi",
    "−1 +1 = 4πi/3",
    "+1 0 = (−13 + 9i)π/10",
    "0 = 0",
    "0 0 = 0",
    "+1 0 0 {first_value}",
  ]
  for answer in answers {
    tab.click("Next")
    expect "{windings(tab).join(" ")} {shown_value(tab)}" == answer
    expect tab.has_text(css(".verdict"), "They agree.") and logged(tab).is_empty()
  }
}

test "closing the propagator's path above gives the same answer from the other pole" {
  tab = open_tab("/")
  tab.type("Experiment", "3. The Feynman propagator")
  drag(tab, [(0, -2.6), (0, 0), (0, 2.6)])
  expect windings(tab) == ["0", "+1"] and shown_value(tab) == "= (4 − 24i)π/37"
}

test "the retarded and advanced choices give 0, and the closed path is Feynman's contour" {
  tab = open_tab("/")
  tab.type("Experiment", "4. Retarded and advanced")
  expect tab.texts(css(".line-panel [aria-pressed=true]")) == ["above", "−iε", "+iε"]
  tab.click("Pole B: −iε")
  expect windings(tab) == ["0", "0"] and shown_value(tab) == "= 0"
  tab.click("Pole A: +iε")
  tab.click("Pole B: +iε")
  expect windings(tab) == ["+1", "+1"] and shown_value(tab) == "= 0"
  expect tab.has_text(css(".lesson"), "0, since the arc can close on the side that has no poles.")
  tab.click("Close below")
  expect windings(tab) == ["0", "0"] and shown_value(tab) == "= 0"
  flip_switch(tab)
  expect windings(tab) == ["0", "+1"] and shown_value(tab) == "= −2πi/3"
}

test "the path can run through a cancelled pole" {
  tab = open_tab("/")
  tab.type("Experiment", "7. Cancel a pole")
  drag(tab, [(0.6, 0.2), (-1, 0)])
  expect shown_value(tab) == "withheld"
  drag(tab, [(1, 1.5), (-1, 0)])
  expect comparison(tab) == ["0", "0"]
  expect logged(tab) == ["Pole A was cancelled. Zero 1 was moved. Jumped by (13 − 9i)π/10"]
}

test "the double pole makes no jump until there's a zero" {
  tab = open_tab("/")
  tab.type("Experiment", "8. A pole with no residue")
  drag(tab, [(0, 0), (-2, 0.5)])
  expect logged(tab) == ["Pole A: winding 0 → +1. No jump"]
  tab.click("Add a zero")
  expect shown_value(tab) == "= 2πi"
}

test "starting over empties the log, and leaving an experiment can be undone" {
  tab = open_tab("/")
  tab.click("Reverse")
  tab.click("Next")
  tab.click("Undo")
  expect windings(tab) == ["−1", "0", "0"] and logged(tab).is_empty()
  expect tab.has_text(css(".lesson"), "Make it jump.")
  tab.click("Start this one over")
  expect shown_value(tab) == first_value and logged(tab).is_empty()
}
