// Turns presses and drags on the plane into changes to the scene.
import ./bench
import ./drawing
import ./grip { Grip }

// These are in screen pixels. A press is a click until it has moved as far as the slack.
const mouse_reach = 15.0
const finger_reach = 22.0
const slack = 3.0

data Press { pointer_id: Int, grip: Grip, has_moved: Bool = false }

var press: Press? = none

pub live is_dragging = @press?.has_moved else false

pub fn down(event: PointerEvent) {
  if event.button != 0 or @press is not none { return }
  bench.hold()
  reach = drawing.steps_across(if event.touch { finger_reach } else { mouse_reach }, event)
  @press = Press {
    pointer_id: event.id,
    grip: Grip(bench.scene, drawing.point_under(event), reach, bench.selected),
  }
}

pub fn move(event: PointerEvent) {
  held = press_by(event) else return
  at = drawing.point_under(event)
  if not held.has_moved and at.is_within(drawing.steps_across(slack, event), held.grip.pressed_at) {
    return
  }

  @press = Press { ..held, has_moved: true }
  bench.preview(held.grip.pulled(at))
  bench.select(held.grip.piece)
}

pub fn up(event: PointerEvent) {
  held = press_by(event) else return
  @press = none
  if not held.has_moved { bench.preview(held.grip.scene) }
  bench.keep_preview()
  bench.select(held.grip.piece)
}

// Puts back whatever is being dragged.
pub fn cancel() {
  if @press is none { return }
  @press = none
  bench.drop_preview()
}

// A second finger has no say in the first one's drag.
fn press_by(event: PointerEvent) -> Press? {
  if @press?.pointer_id == event.id { @press } else { none }
}

// A button that's let go in another window is never reported.
task cancel_on_blur {
  loop {
    await Window.wait_for(["blur"])
    cancel()
  }
}
