// What page tests do to the plane and read from it. Places are as they're written on the axes.
import test_tabs { BrowserTab, css, role }

import ./complex { Complex }

pub fn move_to(tab: BrowserTab, re: F64, im: F64) {
  tab.point_at(css("#plane"), re * 100.0, im * -100.0)
}

pub fn press_at(tab: BrowserTab, re: F64, im: F64) {
  move_to(tab, re, im)
  tab.pointer_down()
}

pub fn click_at(tab: BrowserTab, re: F64, im: F64) {
  press_at(tab, re, im)
  tab.pointer_up()
}

pub fn drag(tab: BrowserTab, places: [(F64, F64)]) {
  press_at(tab, places[0].0, places[0].1)
  for (re, im) in places[1..] { move_to(tab, re, im) }
  tab.pointer_up()
}

pub fn tab_to(tab: BrowserTab, target: Str) {
  for _ in 0..80 {
    if tab.is_focused(target) { return }
    tab.press("tab")
  }

  panic("the Tab key never got there")
}

pub fn shown_value(tab: BrowserTab) -> Text { tab.texts(css(".value")).join("") }
pub fn windings(tab: BrowserTab) -> List<Text> { tab.texts(css("tbody tr > :nth-child(2)")) }

pub const first_value = "= (2 + 4i)π/5"

pub fn logged(tab: BrowserTab) -> List<Text> { tab.texts(css(".jumps li")) }

pub fn flip_switch(tab: BrowserTab) { tab.click(role(:switch)) }

pub fn drawn_path(tab: BrowserTab) -> Text { tab.attribute(css(".curve .line"), "points") else "" }

// Reads a place in a picture from two of an element's attributes, and turns it so that y points up.
pub fn place(tab: BrowserTab, selector: Str, x: Str, y: Str) -> Complex {
  re = tab.attribute(css(selector), x)?.to_float() else panic("x isn't a number")
  im = tab.attribute(css(selector), y)?.to_float() else panic("y isn't a number")
  Complex { re, im: -im }
}
