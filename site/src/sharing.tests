import test_tabs { css, open_tab, wait }

import ./steps { first_value, logged, shown_value, windings }

with test_tabs

test "the scene outlasts a reload" {
  tab = open_tab("/")
  wait(300ms)
  expect tab.address() == "/"
  tab.click("Reverse")
  wait(300ms)
  expect logged(tab).size == 1
  tab.reload()
  expect windings(tab) == ["−1", "0", "0"] and logged(tab).is_empty() and tab.is_disabled("Undo")
}

test "a copied link shows a friend the same scene" {
  tab = open_tab("/")
  tab.click("Next")
  tab.click("Reverse")
  tab.click("Copy a link")
  copied = tab.copied() else panic("nothing was copied")
  friend = open_tab("/#{copied.cut('#').1 else ""}", browser: "friend")
  expect shown_value(friend) == "= −π" and friend.has_text(css(".lesson"), "A real integral.")
}

test "a link can be pasted over an open page, and undone" {
  tab = open_tab("/")
  tab.visit("/#p.0.0.0.1_s.900.0_s.0.900_s.-900.0_twice")
  expect shown_value(tab) == "= 2πi"
  tab.click("Undo")
  expect shown_value(tab) == first_value
}

test "a damaged link is explained" {
  tab = open_tab("/#p.0.0")
  expect shown_value(tab) == first_value and tab.has_text(css(".toast"), "damaged")
}
