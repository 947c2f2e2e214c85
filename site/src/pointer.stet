// Turns presses and drags on the plane into changes to the scene.
import browser

import ./bench
import ./drawing
import ./grid { Point }
import ./grip { Grip, next_in_turn }
import ./pen
import ./scene { Piece }

// These are in screen pixels. A press is a click until it has moved as far as the slack.
const mouse_reach = 15.0
const finger_reach = 22.0
const slack = 3.0

// A press takes its grip only when it moves or lifts. By then, a field that it took the focus from
// has made its change to the scene.
data Press { pointer_id: Int, at: Point, reach: Int, grip: Grip? = none }

var press: Press? = none

pub live is_down = @press is not none

pub fn down(event: PointerEvent) {
  // Scrolling would move the plane out from under the pointer.
  document.element("svg#plane").focus(prevent_scroll: true)
  if event.button != 0 or @press is not none { return }
  reach = drawing.steps_across(if event.touch { finger_reach } else { mouse_reach }, event)
  @press = Press { pointer_id: event.id, at: drawing.point_under(event), reach }
  if pen.is_on { pen.draw_to(drawing.point_under(event)) }
}

pub fn move(event: PointerEvent) {
  held = press_by(event) else return
  at = drawing.point_under(event)
  if pen.is_on { return pen.draw_to(at) }
  if held.grip is none and at.is_within(drawing.steps_across(slack, event), held.at) { return }
  bench.preview((held.grip else take_grip(held, bench.selected)).pulled(at))
}

pub fn up(event: PointerEvent) {
  held = press_by(event) else return
  if pen.is_on {
    pen.finish_stroke()
  } else if held.grip is none {
    bench.preview(take_grip(held, next_in_turn(bench.scene, bench.selected)).scene)
  }

  @press = none
  bench.keep_preview()
}

pub fn interrupt(event: PointerEvent) {
  if press_by(event) is not none { cancel() }
}

// Of several pieces at one place, a drag prefers the selected one, and a click the next.
fn take_grip(held: Press, preferred: Piece?) -> Grip {
  taken = Grip(bench.scene, held.at, held.reach, preferred)
  @press = Press { ..held, grip: taken }
  bench.hold()
  bench.select(taken.piece)
  taken
}

// Puts back whatever is being dragged.
pub fn cancel() {
  @press = none
  pen.put_down()
  bench.drop_preview()
}

// A second finger has no say in the first one's drag.
fn press_by(event: PointerEvent) -> Press? {
  if @press?.pointer_id == event.id { @press } else { none }
}

// An undo or a link can bring the real line too, even in the middle of a stroke.
task put_pen_down_for_the_line {
  run while bench.is_on_line and pen.is_on

  cancel()
}

// A button that's let go in another window is never reported.
task cancel_on_blur {
  loop {
    await Window.wait_for(["blur"])
    cancel()
  }
}
