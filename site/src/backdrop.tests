import test_tabs { BrowserTab, css, open_tab, role, wait }

with test_tabs

fn strongest_color(tab: BrowserTab, re: F64, im: F64) -> Text {
  frame = tab.bounding_box(css("#backdrop"))
  color =
    tab.color_at(css("#backdrop"), (4.0 + re) / 8.0 * frame.width, (3.0 - im) / 6.0 * frame.height)
  if color.r > max(color.g, color.b) { "red" } else if color.g > color.b { "green" } else { "blue" }
}

test "the hue is the phase of the function, and follows it when it changes" {
  set_time_limit(120s)
  tab = open_tab("/")
  tab.type("Experiment", "5. Twice around")
  wait(1s)

  // The phase of 1 / z turns the other way from z's.
  expect strongest_color(tab, 2, 0) == "red"
  expect strongest_color(tab, -0.5, -2) == "green"
  expect strongest_color(tab, -0.5, 2) == "blue"

  tab.press_in(role(:button, "Pole A"), "delete")
  wait(50ms)
  expect strongest_color(tab, -0.5, 2) == "red"
}
