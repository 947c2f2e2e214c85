import test_tabs { BrowserTab, css, open_tab }

import ./steps { drag, flip_switch }

with test_tabs

fn line(tab: BrowserTab, number: Int) -> Text {
  tab.attribute(css(".strip polyline:nth-of-type({number})"), "points") else ""
}

// The value goes from (0.4 + 0.8i)π to 2π, which is then the top of the chart.
test "the chart is level, has a gap where the value was withheld, and goes on at a new level" {
  tab = open_tab("/")
  drag(tab, [(0.6, 0.2), (1, 1), (1.8, 1.2)])
  expect line(tab, 1).starts_with("0,-0.2 ") and line(tab, 1).ends_with(" 158,-0.2 ")
  expect line(tab, 2).starts_with("0,-0.4 ")
  expect tab.attribute(css(".strip rect"), "x") == "158"
  expect line(tab, 3) == "159,-1 160,-1 " and line(tab, 4) == "159,0 160,0 "

  tab.click("Next")
  expect tab.count(css(".strip rect")) == 0 and line(tab, 1).starts_with("0,-1 ")
}

test "the scale gives the values that the chart's top, middle and bottom stand for" {
  tab = open_tab("/")
  expect tab.texts(css(".scale span")) == ["2.51", "0", "−2.51"]
  drag(tab, [(0.6, 0.2), (1.8, 1.2)])
  expect tab.texts(css(".scale span")) == ["6.28", "0", "−6.28"]
  for n in 1..=3 {
    number = tab.bounding_box(css(".scale span:nth-child({n})"))
    rule = tab.bounding_box(css(".strip line:nth-of-type({n})"))
    expect (number.y + number.height / 2.0).is_near(rule.y + rule.height / 2.0, 1.5)
  }

  // The chart starts afresh with the switch, and pole A is on the axis.
  flip_switch(tab)
  expect tab.count(css(".strip polyline")) == 0
  expect tab.texts(css(".scale span")) == ["1", "0", "−1"]
}
