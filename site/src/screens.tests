// The page on screens of every shape, from 320 pixels each way.
import random
import test_tabs { BoundingBox, BrowserTab, css, open_blank_tab, open_tab, role, wait }

import ./experiments { Experiment }
import ./helpers { some_line_scene, some_scene }
import ./link
import ./scene { Scene }
import ./steps { drag, first_value, open_scene, reasons, shown_value }

with test_tabs

data Screen { tab: BrowserTab, width: F64, height: F64 }

fn touch_screen(width: Int, height: Int, address: Str = "/") -> Screen {
  tab = open_blank_tab()
  tab.add_touch_screen()
  tab.resize(width, height)
  tab.visit(address)
  Screen { tab, width: F64(width), height: F64(height) }
}

fn Screen.spans(self, box: BoundingBox) -> Bool { box.x >= 0.0 and box.x + box.width <= @width }

test "Next is on a phone's screen in each experiment, with a pole selected or not" {
  set_time_limit(120s)
  (width, height) = each((320, 640), (360, 800), (390, 800))
  phone = touch_screen(width, height)
  for _ in Experiment.all {
    for has_selection in [false, true] {
      if has_selection { phone.tab.focus(role(:button, "Pole A")) }
      expect phone.spans(phone.tab.bounding_box(role(:button, "Next")))
      expect not phone.tab.overflows_horizontally(css("html"))
    }

    phone.tab.tap(role(:button, "Next"))
  }
}

// These three have a mouse, in a window that's as narrow as a phone.
test "a crowded scene fits a phone, with no number cut off" {
  tab = open_tab("/")
  tab.resize(390, 800)
  for key in ["p", "z", "p", "z", "p", "p"] { tab.press(key) }
  expect not tab.overflows_horizontally(css("html, .poles, td"))
}

test "Circle it fits a phone" {
  tab = open_tab("/")
  tab.resize(390, 800)
  tab.focus(role(:button, "Pole B"))
  tab.click(role(:button, "Circle it"))
  expect not tab.overflows_horizontally(css("html, .inspector"))
}

test "the real line fits a phone, with every reason for withholding its value" {
  poles = "p.0.-3000.0.1_p.1.0.0.1.plus_p.2.0.0.1.minus_p.3.2000.0.2.principal"
  tab = open_scene("{poles}_z.0.0.2000.3_z.1.0.2000.2", is_on_line: true)
  tab.resize(390, 800)
  expect reasons(tab).size == 4
  expect not tab.overflows_horizontally(css("html, .line-panel, .poles, td"))
}

fn Screen.resize(edit self, width: Int, height: Int) {
  @tab.resize(width, height)
  (@width, @height) = (F64(width), F64(height))
}

// The extremes, the common phones and tablets, and then some at random.
fn some_sizes(edit dice: random.Rng) -> List<(Int, Int)> {
  var sizes: List<(Int, Int)> = [(320, 320), (320, 1200), (1600, 320), (480, 320), (568, 320)]
  sizes += [(360, 800), (667, 375), (844, 390), (768, 1024), (1024, 600), (1024, 768)]
  for _ in 0..8 { sizes.push((320 + dice.below(800), 320 + dice.below(500))) }
  sizes
}

// A scene of up to 16 marks. An odd seed's is on the real line.
fn crowded_screen(seed: Int) -> Screen {
  var dice = random.new(seed)
  (marks, line) = some_line_scene(edit dice)
  shown = Scene { ..some_scene(edit dice), marks, line, is_on_line: seed % 2 == 1 }
  touch_screen(320, 320, "/#{link.encode(shown)}")
}

test "on any screen, nothing runs off the side" {
  set_time_limit(180s)
  seed = each(0..4)
  var dice = random.new(seed), screen = crowded_screen(seed)
  screen.tab.focus(role(:button, "Pole A"))
  screen.tab.click("Copy a link")
  for has_help in [false, true] {
    if has_help { screen.tab.click("How it works") }
    for (width, height) in some_sizes(edit dice) {
      screen.resize(width, height)
      expect not screen.tab.overflows_horizontally(css("html, .panel, .inspector, dialog"))
      parts = screen.tab.bounding_boxes(css("button, input, select, #plane, .toast, dialog"))
      expect parts.all(box => screen.spans(box))
    }
  }
}

fn Screen.shows(self, selector: Str) -> Bool {
  box = @tab.bounding_box(css(selector))
  @spans(box) and box.y >= 0.0 and box.y + box.height <= @height
}

fn Screen.scrolled(self) -> F64 { -@tab.bounding_box(css("html")).y }

fn Screen.scroll_to(self, pixels: F64) {
  @tab.scroll_by(css("html"), 0, pixels - @scrolled())
  wait(500ms)
}

// Scrolls as far as puts the lowest of these at the foot of the screen.
fn Screen.can_show(self, selectors: [Str]) -> Bool {
  @scroll_to(0.0)
  boxes = selectors.map(selector => @tab.bounding_box(css(selector)))
  lowest = boxes.map(box => box.y + box.height).max() else panic("there's nothing to show")
  @scroll_to((lowest - @height).ceil())
  selectors.all(selector => @shows(selector))
}

const finger_width = 44.0

// Swipes from the middle of the widest strip that's off the plane, toward the page's further end.
fn Screen.expect_a_swipe_to_scroll(self) {
  plane = @tab.bounding_box(css("#plane"))
  above = plane.y.clamp(0.0, @height)
  below = (@height - plane.y - plane.height).clamp(0.0, @height)
  right = @width - plane.x - plane.width
  strips = [
    (above, @width / 2.0, above / 2.0),
    (below, @width / 2.0, @height - below / 2.0),
    (right, @width - right / 2.0, @height / 2.0),
  ]
  (room, x, y) = strips.max_by(strip => strip.0) else panic("there are three")
  expect room >= finger_width

  (before, length) = (@scrolled(), @tab.bounding_box(css("html")).height - @height)
  end = if before < length / 2.0 { max(y - 80.0, 1.0) } else { min(y + 80.0, @height - 1.0) }
  @tab.finger_down(css("html"), x, before + y)
  @tab.finger_move(css("html"), x, before + end)
  @tab.finger_up()
  wait(500ms)
  expect @scrolled() != before or length < 1.0
  expect @tab.is_disabled("Undo")
}

test "a phone on its side shows the board with the value, and can be scrolled from anywhere" {
  set_time_limit(120s)
  (width, height) = each((844, 390), (667, 375))
  phone = touch_screen(width, height)
  for pixels in [217.0, 0.0, 100.0, 400.0, 5000.0] {
    phone.scroll_to(pixels)
    phone.expect_a_swipe_to_scroll()
    expect shown_value(phone.tab) == first_value
  }

  expect phone.can_show(["#plane", ".value"])
  drag(phone.tab, [(-3, -2), (-1, -1)], is_finger: true)
  expect shown_value(phone.tab) == "= (8 − 4i)π/5"
}

test "on any screen, the whole board fits, and a finger can scroll without changing the scene" {
  set_time_limit(240s)
  seed = each(4, 5)
  var dice = random.new(seed), screen = crowded_screen(seed)
  screen.tab.focus(role(:button, "Pole A"))
  for (width, height) in some_sizes(edit dice) {
    screen.resize(width, height)
    expect screen.can_show(["#plane"])

    // There's least room when the plane is in the middle.
    plane = screen.tab.bounding_box(css("#plane"))
    screen.scroll_to(screen.scrolled() + plane.y + (plane.height - screen.height) / 2.0)
    screen.expect_a_swipe_to_scroll()
  }
}

test "any phone on its side shows the board with the value, however crowded the scene" {
  set_time_limit(120s)
  var phone = crowded_screen(each(6, 7))
  phone.tab.focus(role(:button, "Pole A"))
  for (width, height) in [(568, 320), (640, 360), (740, 320), (932, 430), (1000, 450)] {
    phone.resize(width, height)
    expect phone.can_show(["#plane", ".value"])
  }
}
