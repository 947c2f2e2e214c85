import random
import test_tabs { BrowserTab, css, open_tab, role, wait }

import ./drawing
import ./steps { drawn_path, first_value, logged, move_to, press_at, shown_value, windings }

with test_tabs

test "the scene outlasts a reload" {
  tab = open_tab("/")
  wait(300ms)
  expect tab.address() == "/"
  tab.click("Reverse")
  wait(300ms)
  expect logged(tab).size == 1
  tab.reload()
  expect windings(tab) == ["−1", "0", "0"] and logged(tab).is_empty() and tab.is_disabled("Undo")
}

test "a copied link shows a friend the same scene" {
  tab = open_tab("/")
  tab.click("Next")
  tab.click("Reverse")
  tab.click("Copy a link")
  copied = tab.copied() else panic("nothing was copied")
  friend = open_tab("/#{copied.cut('#').1 else ""}", browser: "friend")
  expect shown_value(friend) == "= −π" and friend.has_text(css(".lesson"), "A real integral.")
}

test "a link can be pasted over an open page, and undone" {
  tab = open_tab("/")
  tab.visit("/#p.0.0.0.1_s.900.0_s.0.900_s.-900.0_twice")
  expect shown_value(tab) == "= 2πi"
  tab.click("Undo")
  expect shown_value(tab) == first_value
}

test "a damaged link is explained" {
  tab = open_tab("/#p.0.0")
  expect shown_value(tab) == first_value and tab.has_text(css(".toast"), "damaged")
}

test "a first drag outlasts a reload, though the hand rested before letting go" {
  tab = open_tab("/")
  press_at(tab, 0.6, 0.2)
  move_to(tab, 1.8, 1.2)
  wait(300ms)
  tab.pointer_up()
  wait(300ms)
  tab.reload()
  expect shown_value(tab) == "= 2π"
}

test "a link that comes during a drag doesn't stay in the address" {
  tab = open_tab("/")
  press_at(tab, 0.6, 0.2)
  move_to(tab, 1.8, 1.2)
  wait(300ms)
  tab.visit("/#p.0.0.0.1_s.900.0_s.0.900_s.-900.0_twice")
  tab.pointer_up()
  wait(300ms)
  expect shown_value(tab) == "= 2π"
  tab.reload()
  expect shown_value(tab) == "= 2π"
}

test "going back from a link to the plain address brings back the first scene" {
  tab = open_tab("/")
  tab.visit("/#p.0.0.0.1_s.900.0_s.0.900_s.-900.0_twice")
  wait(300ms)
  tab.back()
  wait(300ms)
  expect shown_value(tab) == first_value
  tab.forward()
  expect shown_value(tab) == "= 2πi"
}

test "a damaged link that's pasted over a scene doesn't cost that scene at the next reload" {
  tab = open_tab("/")
  tab.click("Reverse")
  wait(300ms)
  tab.visit("/#p.0.0")
  wait(300ms)
  expect tab.has_text(css(".toast"), "damaged")
  tab.reload()
  expect windings(tab) == ["−1", "0", "0"]
}

test "a run of quick changes isn't lost to a reload" {
  tab = open_tab("/")
  tab.focus(role(:button, "The path"))
  for _ in 0..10 {
    tab.press("right")
    wait(240ms)
  }

  tab.reload()
  expect tab.attribute("Handle 1", "transform") == "translate(110 -20)"
}

// The path that a reload would draw, or none if the address is a damaged link.
fn path_in_address(tab: BrowserTab) -> Text? {
  opened = match tab.address().cut('#').1 {
    some(fragment) => try link.decode(fragment)
    none => experiments.starting_scene(:jump)
  }

  drawing.points(opened.contour.path())
}

// The steps are 100 ms apart. Only the path changes, which saves painting the backdrop again.
test "whatever happens, the address opens a scene that was showing in the last 300 ms" {
  set_time_limit(120s)
  var dice = random.new(each(1..=3)), linked = experiments.starting_scene(:jump)
  tab = open_tab("/")
  var shown: List<Text> = [drawn_path(tab)], links_behind = 0, steps_damaged = 0
  for _ in 0..60 {
    match dice.below(10) {
      0..=3 => tab.press_in(role(:button, "The path"), ["left", "up", "r"][dice.below(3)])
      4 => tab.press(["ctrl+z", "ctrl+shift+z"][dice.below(2)])
      5 => {
        linked.contour.shift(10, 0)
        tab.visit("/#{link.encode(linked)}")
        links_behind += 1
      }
      6 => {
        tab.visit("/#p.{shown.size}")
        links_behind += 1
      }
      7 if links_behind > 0 => {
        tab.back()
        links_behind -= 1
      }
      else => {}
    }

    wait(100ms)
    shown.push(drawn_path(tab))
    kept = path_in_address(tab)
    steps_damaged = if kept is none { steps_damaged + 1 } else { 0 }
    expect steps_damaged < 3
    if kept is some(path) { expect shown[max(shown.size - 4, 0)..].has(path) }
  }
}
