import test_tabs { css, open_tab }

import ./steps { drag, place }

with test_tabs

test "the arrows are the contributions, and end where the running total does" {
  tab = open_tab("/")
  drag(tab, [(0.6, 0.2), (1.8, 1.2)])
  expect tab.texts(css(".leg")) == ["A", "B"]
  start = place(tab, ".leg:first-of-type line", "x1", "y1")
  joint = place(tab, ".leg:last-of-type line", "x1", "y1")
  end = place(tab, ".leg:last-of-type line", "x2", "y2")
  expect end == place(tab, ".goal", "cx", "cy")

  // A adds (0.4 + 0.8i)π, out of 2π in all.
  expect ((joint - start) / (end - start) - Complex { re: 0.2, im: 0.4 }).abs() < 0.01
}

test "the plot doesn't give away a value that's withheld" {
  tab = open_tab("/")
  expect tab.count(css(".leg, .goal")) == 2
  drag(tab, [(0.6, 0.2), (1, 1)])
  expect tab.count(css(".leg, .goal, .trail")) == 0
}
