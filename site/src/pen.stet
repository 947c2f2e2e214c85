// While the pen is on, a drag draws a new path in place of moving anything.
import widgets/toasts

import ./bench
import ./grid { Point }
import ./scene { Scene }
import ./sketch { contour_along }
import ./wording

pub var is_on = false
pub var stroke: List<Point> = []

pub fn pick_up() {
  @is_on = true
  bench.select(none)
}

pub fn put_down() {
  @is_on = false
  @stroke = []
}

pub fn draw_to(at: Point) {
  if @stroke.last() != at { @stroke.push(at) }
}

pub fn finish_stroke() {
  drawn = contour_along(@stroke, bench.function) catch refusal {
    @stroke = []
    toasts.show(wording.no_path(refusal))
    return
  }

  // The old path's handles are gone, and one of them may have been selected.
  bench.select(none)
  bench.commit(Scene { ..bench.scene, contour: drawn })
  put_down()
}
