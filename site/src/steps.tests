// What page tests do to the plane and read from it. Places are as they're written on the axes.
import test_tabs { BrowserTab, css, open_tab, role }

import ./complex { Complex }

// These paths go counterclockwise. The square's sides are at ±2.8 and ±2.8i.
const wide_loop = "s.3000.0_s.0.2500_s.-3000.0"
pub const small_loop = "s.900.0_s.0.900_s.-900.0"
pub const square = "c.2800.-2800_c.2800.2800_c.-2800.2800_c.-2800.-2800"

// Opens a link to a scene. Its marks and its path are written as link.stet says, in grid steps.
pub fn open_scene(marks: Str, path: Str = wide_loop, is_on_line: Bool = false) -> BrowserTab {
  words = [marks, path, if is_on_line { "line" } else { "" }, "jump"]
  open_tab("/#{words.filter(word => not word.is_empty()).join("_")}")
}

// In the picture, a unit is 100 and y points down.
fn in_picture(re: F64, im: F64) -> (F64, F64) { (re * 100.0, im * -100.0) }

pub fn move_to(tab: BrowserTab, re: F64, im: F64) {
  (x, y) = in_picture(re, im)
  tab.point_at(css("#plane"), x, y)
}

pub fn press_at(tab: BrowserTab, re: F64, im: F64) {
  move_to(tab, re, im)
  tab.pointer_down()
}

pub fn click_at(tab: BrowserTab, re: F64, im: F64) {
  press_at(tab, re, im)
  tab.pointer_up()
}

pub fn touch_at(tab: BrowserTab, re: F64, im: F64, finger: Int = 1) {
  (x, y) = in_picture(re, im)
  tab.finger_down(css("#plane"), x, y, finger: finger)
}

pub fn slide_to(tab: BrowserTab, re: F64, im: F64, finger: Int = 1) {
  (x, y) = in_picture(re, im)
  tab.finger_move(css("#plane"), x, y, finger: finger)
}

// Presses at the first place and lets go at the last. With just one, that's a click or a tap.
pub fn drag(tab: BrowserTab, places: [(F64, F64)], is_finger: Bool = false) {
  if is_finger {
    touch_at(tab, places[0].0, places[0].1)
    for (re, im) in places[1..] { slide_to(tab, re, im) }
    tab.finger_up()
  } else {
    press_at(tab, places[0].0, places[0].1)
    for (re, im) in places[1..] { move_to(tab, re, im) }
    tab.pointer_up()
  }
}

pub fn tab_to(tab: BrowserTab, target: Str) {
  for _ in 0..80 {
    if tab.is_focused(target) { return }
    tab.press("tab")
  }

  panic("the Tab key never got there")
}

pub fn shown_value(tab: BrowserTab) -> Text { tab.texts(css(".value")).join("") }
pub fn reasons(tab: BrowserTab) -> List<Text> { tab.texts(css(".readout strong")) }
pub fn comparison(tab: BrowserTab) -> List<Text> { tab.texts(css(".readout dd")) }

// The value that's shown. The sampling has to agree with it, and a withheld one needs a reason.
pub fn checked_value(tab: BrowserTab) -> Text {
  shown = shown_value(tab)
  if shown == "withheld" {
    expect not reasons(tab).is_empty() and tab.count(css(".readout dd")) == 0
  } else {
    rows = comparison(tab)
    expect reasons(tab).is_empty()
    expect rows[0] == rows[1] and tab.has_text(css(".verdict"), "They agree.")
  }

  shown
}

// The name of the piece that's marked on the plane as selected.
pub fn marked(tab: BrowserTab) -> Text? {
  if tab.count(css(".selected")) == 0 { return none }
  tab.attribute(css(".selected"), "aria-label")
}

pub fn windings(tab: BrowserTab) -> List<Text> { tab.texts(css("tbody tr > :nth-child(2)")) }
pub fn adds(tab: BrowserTab) -> List<Text> { tab.texts(css("tbody tr > :last-child")) }

pub const first_value = "= (2 + 4i)π/5"

pub fn logged(tab: BrowserTab) -> List<Text> { tab.texts(css(".jumps li")) }

pub fn flip_switch(tab: BrowserTab) { tab.click(role(:switch)) }

pub fn drawn_path(tab: BrowserTab) -> Text { tab.attribute(css(".curve .line"), "points") else "" }

// Reads a place in a picture from two of an element's attributes, and turns it so that y points up.
pub fn place(tab: BrowserTab, selector: Str, x: Str, y: Str) -> Complex {
  re = tab.attribute(css(selector), x)?.to_float() else panic("x isn't a number")
  im = tab.attribute(css(selector), y)?.to_float() else panic("y isn't a number")
  Complex { re, im: -im }
}
