import test_tabs { css, open_tab }

with test_tabs

test "the plane shows each mark in its place, with y pointing up" {
  tab = open_tab("/")
  expect tab.texts(css(".halo")) == ["A ↺ +1", "B", "C"]
  expect tab.attribute(css(".marker.zero"), "transform") == "translate(-300 -100)"
  expect (tab.attribute(css(".curve .line"), "points") else "").starts_with("60,-20 ")
}
