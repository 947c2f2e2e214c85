import test_tabs { css, open_tab, role, wait }

import ./steps { first_value, logged, move_to, press_at, shown_value, windings }

with test_tabs

test "the scene outlasts a reload" {
  tab = open_tab("/")
  wait(300ms)
  expect tab.address() == "/"
  tab.click("Reverse")
  wait(300ms)
  expect logged(tab).size == 1
  tab.reload()
  expect windings(tab) == ["−1", "0", "0"] and logged(tab).is_empty() and tab.is_disabled("Undo")
}

test "a copied link shows a friend the same scene" {
  tab = open_tab("/")
  tab.click("Next")
  tab.click("Reverse")
  tab.click("Copy a link")
  copied = tab.copied() else panic("nothing was copied")
  friend = open_tab("/#{copied.cut('#').1 else ""}", browser: "friend")
  expect shown_value(friend) == "= −π" and friend.has_text(css(".lesson"), "A real integral.")
}

test "a link can be pasted over an open page, and undone" {
  tab = open_tab("/")
  tab.visit("/#p.0.0.0.1_s.900.0_s.0.900_s.-900.0_twice")
  expect shown_value(tab) == "= 2πi"
  tab.click("Undo")
  expect shown_value(tab) == first_value
}

test "a damaged link is explained" {
  tab = open_tab("/#p.0.0")
  expect shown_value(tab) == first_value and tab.has_text(css(".toast"), "damaged")
}

test "a first drag outlasts a reload, though the hand rested before letting go" {
  tab = open_tab("/")
  press_at(tab, 0.6, 0.2)
  move_to(tab, 1.8, 1.2)
  wait(300ms)
  tab.pointer_up()
  wait(300ms)
  tab.reload()
  expect shown_value(tab) == "= 2π"
}

test "a link that comes during a drag doesn't stay in the address" {
  tab = open_tab("/")
  press_at(tab, 0.6, 0.2)
  move_to(tab, 1.8, 1.2)
  wait(300ms)
  tab.visit("/#p.0.0.0.1_s.900.0_s.0.900_s.-900.0_twice")
  tab.pointer_up()
  wait(300ms)
  expect shown_value(tab) == "= 2π"
  tab.reload()
  expect shown_value(tab) == "= 2π"
}

test "going back from a link to the plain address brings back the first scene" {
  tab = open_tab("/")
  tab.visit("/#p.0.0.0.1_s.900.0_s.0.900_s.-900.0_twice")
  wait(300ms)
  tab.back()
  wait(300ms)
  expect shown_value(tab) == first_value
  tab.forward()
  expect shown_value(tab) == "= 2πi"
}

test "a damaged link that's pasted over a scene doesn't cost that scene at the next reload" {
  tab = open_tab("/")
  tab.click("Reverse")
  wait(300ms)
  tab.visit("/#p.0.0")
  wait(300ms)
  expect tab.has_text(css(".toast"), "damaged")
  tab.reload()
  expect windings(tab) == ["−1", "0", "0"]
}

test "a run of quick changes isn't lost to a reload" {
  tab = open_tab("/")
  tab.focus(role(:button, "The path"))
  for _ in 0..10 {
    tab.press("right")
    wait(240ms)
  }

  tab.reload()
  expect tab.attribute("Handle 1", "transform") == "translate(110 -20)"
}
