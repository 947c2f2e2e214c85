import test_tabs { BrowserTab, css, open_tab }

import ./steps { drag }

with test_tabs

fn line(tab: BrowserTab, number: Int) -> Text {
  tab.attribute(css(".strip polyline:nth-of-type({number})"), "points") else ""
}

// The value goes from (0.4 + 0.8i)π to 2π, which is then the top of the chart.
test "the chart is level, has a gap where the value was withheld, and goes on at a new level" {
  tab = open_tab("/")
  drag(tab, [(0.6, 0.2), (1, 1), (1.8, 1.2)])
  expect line(tab, 1).starts_with("0,-0.2 ") and line(tab, 1).ends_with(" 158,-0.2 ")
  expect line(tab, 2).starts_with("0,-0.4 ")
  expect tab.attribute(css(".strip rect"), "x") == "158"
  expect line(tab, 3) == "159,-1 160,-1 " and line(tab, 4) == "159,0 160,0 "

  tab.click("Next")
  expect tab.count(css(".strip rect")) == 0 and line(tab, 1).starts_with("0,-1 ")
}
