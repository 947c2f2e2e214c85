import test_tabs { BrowserTab, css, open_tab, role, wait }

import ./grid { Point }
import ./sight { handles }
import ./spline { Handle }
import ./steps {
  checked_value, click_at, comparison, drag, drawn_path, first_value, move_to, open_scene, press_at,
  shown_value, slide_to, touch_at, windings,
}

with test_tabs

test "pulling a handle over a pole withholds the value, names the pole, and then jumps" {
  tab = open_tab("/")
  press_at(tab, 0.6, 0.2)
  move_to(tab, 0.98, 0.98)
  expect shown_value(tab) == "withheld"
  expect tab.has_text(role(:alert), "too close to pole B.")
  expect tab.count(css(".readout dd")) == 0
  expect windings(tab) == ["+1", "too close", "0"]
  expect tab.texts(css(".halo.blamed")) == ["B"]
  expect tab.attribute(css(".halo.blamed .zone"), "r") == "10"

  move_to(tab, 1.8, 1.2)
  tab.pointer_up()
  expect windings(tab) == ["+1", "+1", "0"]
  expect shown_value(tab) == "= 2π"
  expect comparison(tab) == ["6.283185", "6.283185"]
}

test "dragging the background slides the whole path" {
  tab = open_tab("/")
  drag(tab, [(-3, -2), (-1, -3.4)])
  expect windings(tab) == ["0", "0", "+1"] and shown_value(tab) == "= −2π"
}

test "pulling between two of 40 handles slides the whole path" {
  var corners = List<Text>()
  for (right, up) in [(1, 0), (0, 1), (-1, 0), (0, -1)] {
    for along in -2500..2500 by 500 {
      corners.push("c.{2500 * right - along * up}.{2500 * up + along * right}")
    }
  }

  tab = open_scene("p.0.-2000.0.1", path: corners.join("_"))
  before = handles(tab)
  expect before.size == 40 and checked_value(tab) == "= 2πi"
  drag(tab, [(2.5, 0.25), (3.5, 0.25)])
  expect handles(tab)
    == before.map(handle => Handle { ..handle, at: Point { ..handle.at, x: handle.at.x + 1000 } })
  expect checked_value(tab) == "= 0"
}

test "a zero that's dropped on a pole cancels it, until it's pulled off again" {
  tab = open_tab("/")
  drag(tab, [(-3, 1), (-1.08, 0.07)])
  expect shown_value(tab) == "= 0" and windings(tab) == ["0", "0"]
  expect tab.texts(css(".above")) == ["1"] and tab.count(css(".below span")) == 2
  expect tab.is_visible("A cancelled")
  drag(tab, [(-1, 0), (-3, 1)])
  expect shown_value(tab) == first_value
}

test "a zero that's dropped on a double pole leaves a simple one" {
  tab = open_tab("/#p.0.0.0.2_z.0.2000.0.1_s.900.0_s.0.900_s.-900.0_double")
  drag(tab, [(2, 0), (0, 0)])
  expect tab.texts(css(".below span")) == ["z"] and shown_value(tab) == "= 2πi"
  expect tab.count(css(".zero.cancelled")) == 1 and tab.count(css(".pole.cancelled")) == 0
}

test "a click on the curve adds one handle, however often it's repeated" {
  tab = open_tab("/")
  for _ in 0..2 { click_at(tab, -0.8, 1.6) }
  expect tab.count(css(".knob")) == 7
}

test "a press doesn't scroll a plane that's partly out of the window" {
  tab = open_tab("/")
  tab.resize(900, 600)

  // Pointing at the plane brings all of it into view, so this scrolls back to the top.
  move_to(tab, 3, 0)
  tab.scroll_by(css("#plane"), 0, -200)
  before = tab.bounding_box(css("#plane"))
  tab.pointer_down()
  wait(50ms)
  expect tab.bounding_box(css("#plane")) == before
}

test "Escape puts back what's being dragged" {
  tab = open_tab("/")
  press_at(tab, -1, 0)
  move_to(tab, 3, 0)
  expect shown_value(tab) == "= 0"
  tab.press("escape")
  move_to(tab, 3, 1)
  tab.pointer_up()
  expect shown_value(tab) == first_value
}

test "leaving the window puts back what's being dragged" {
  tab = open_tab("/")
  press_at(tab, -1, 0)
  move_to(tab, 3, 0)
  tab.hide()
  tab.show()
  expect shown_value(tab) == first_value
}

test "a second finger is ignored, and an interrupted touch is put back" {
  tab = open_tab("/")
  touch_at(tab, 0.6, 0.2)
  slide_to(tab, 1.8, 1.2)
  touch_at(tab, -1, 0, finger: 2)
  slide_to(tab, 3, -2, finger: 2)
  tab.finger_up(finger: 2)
  expect shown_value(tab) == "= 2π"
  tab.cancel_touch()
  expect shown_value(tab) == first_value
}

test "a palm that's rejected doesn't end another pointer's drag" {
  tab = open_tab("/")
  press_at(tab, 0.6, 0.2)
  move_to(tab, 1.8, 1.2)
  touch_at(tab, -3, -2)
  tab.cancel_touch()
  tab.pointer_up()
  expect shown_value(tab) == "= 2π"
}

type Stray = lifts | is_cancelled | stays

// Drags through four places, with a stray finger just after one of them, and returns what's shown.
fn after_a_drag(tab: BrowserTab, has_pen: Bool, stray: Stray?, after: Int) -> (Text, Text) {
  tab.click("Start this one over")
  if has_pen { tab.click("Draw a path") }
  for i, (re, im) in [(0.6, 0.2), (2.5, 0.2), (2.5, 2.0), (0.5, 2.0)] {
    move_to(tab, re, im)
    if i == 0 { tab.pointer_down() }
    if i != after or stray is none { continue }
    touch_at(tab, -1, 0)
    slide_to(tab, -3, -2)
    if stray == :lifts { tab.finger_up() }
    if stray == :is_cancelled { tab.cancel_touch() }
  }

  tab.pointer_up()
  if stray == :stays { tab.finger_up() }
  (shown_value(tab), drawn_path(tab))
}

test "whatever a stray finger does, a drag or a stroke comes out the same" {
  set_time_limit(120s)
  (tab, has_pen) = (open_tab("/"), each(false, true))
  alone = after_a_drag(tab, has_pen, none, 0)
  for stray in Stray.all {
    for after in [0, 2] { expect after_a_drag(tab, has_pen, stray, after) == alone }
  }
}
