import test_tabs { css, open_tab, wait }

import ./steps { place }

with test_tabs

test "a walk counts its way up to each winding number, and then ends" {
  tab = open_tab("/")
  tab.set_frame_rate(5)
  tab.type("Experiment", "6. A figure of eight")
  tab.click("Walk it")
  expect tab.texts(css(".walker text")) == ["0.00 turns", "0.00 turns"]
  wait(9s)
  expect tab.texts(css(".walker text")) == ["−1.00 turns", "1.00 turns"]
  expect place(tab, ".routes .so-far", "cx", "cy") == place(tab, ".goal", "cx", "cy")
  expect place(tab, ".walker circle", "cx", "cy").re == 290.0
  wait(2s)
  expect tab.count(css(".walker, .so-far")) == 0
}

test "a walk carries on along a shorter path, and a second press stops it" {
  tab = open_tab("/")
  tab.set_frame_rate(5)
  tab.type("Experiment", "9. Pochhammer’s tangle")
  tab.click("Walk it")
  wait(7s)
  tab.click("Next")
  expect tab.count(css(".walker line")) == 3
  tab.click("Walk it")
  wait(500ms)
  expect tab.count(css(".walker")) == 0
}
