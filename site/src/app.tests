import test_tabs { css, open_tab }

import ./steps { checked_value, comparison, first_value, logged, move_to, press_at, shown_value }

with test_tabs

test "the plane shows each mark in its place, with y pointing up" {
  tab = open_tab("/")
  expect tab.texts(css(".halo")) == ["A ↺ +1", "B", "C"]
  expect tab.attribute(css(".marker.zero"), "transform") == "translate(-300 -100)"
  expect tab.attribute(css(".halo", text: "B"), "transform") == "translate(100 -100)"
  expect tab.attribute("Handle 1", "transform") == "translate(60 -20)"
  expect (tab.attribute(css(".curve .line"), "points") else "").starts_with("60,-20 ")
}

// The function is (z + 3 - i) / ((z + 1)(z - 1 - i)(z - 1 + i)). By hand, its residue at -1 is
// (2 - i) / 5, at 1 + i is 4 / (-2 + 4i), and at 1 - i is (4 - 2i) / (-2 - 4i).
test "the first screen shows the function, each residue and both values" {
  tab = open_tab("/")
  expect tab.texts(css(".above span")) == ["(z + 3 − i)"]
  expect tab.texts(css(".below span")) == ["(z + 1)", "(z − 1 − i)", "(z − 1 + i)"]
  expect tab.texts(css("tbody tr"))
    == ["A at −1 +1 0.4 − 0.2i (2 + 4i)π/5", "B at 1 + i 0 −0.4 − 0.8i 0", "C at 1 − i 0 i 0"]
  expect tab.texts(css(".value")) == ["= (2 + 4i)π/5"]
  expect comparison(tab) == ["1.256637 + 2.513274i", "1.256637 + 2.513274i"]
  expect tab.has_text(css(".verdict"), "They agree.")
}

test "the README's example goes as it says" {
  tab = open_tab("/")
  press_at(tab, 0.6, 0.2)
  var seen: List<Text> = [checked_value(tab)]
  for step in 1..=20 {
    move_to(tab, 0.6 + 0.07 * F64(step), 0.2 + 0.04 * F64(step))
    if seen.last() != shown_value(tab) { seen.push(checked_value(tab)) }
  }

  tab.pointer_up()
  expect seen == [first_value, "withheld", "= 2π"] and checked_value(tab) == "= 2π"
  expect logged(tab) == ["Pole B: winding 0 → +1. Jumped by (8 − 4i)π/5"]
}

test "the help lists the keys, which do nothing while it's open" {
  tab = open_tab("/")
  tab.click("How it works")
  expect tab.has_text(css("dl.shortcuts"), "Reverse")
  expect tab.texts(css("dl.shortcuts"))[0].contains(" Circle it O ")
  expect tab.has_text(css("dialog"), "click or tap there again to select the next.")
  tab.press("r")
  tab.click("Close")
  expect tab.count(css("dialog")) == 0 and shown_value(tab) == first_value
}

test "random use never makes the page panic" {
  set_time_limit(180s)
  open_tab("/").run_random_steps(40)
}
