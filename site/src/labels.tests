import test_tabs { BrowserTab, css, open_tab }

import ./helpers { point, pole, zero }
import ./rational { Rational }

test "a label with room is above a pole or below a zero, and turns inward at the board's edge" {
  placed = [pole(0, 0, 0), zero(0, 2, 0), pole(1, 3.9, 2.9), zero(1, -3.9, -2.9)]
  terms = Rational(placed).poles.map(found => Term { pole: found, winding: :whole(0) })
  expect lay_out(placed, terms).values().map(label => (label.x, label.y))
    == [(13.0, -13.0), (13.0, 24.0), (-13.0, 24.0), (13.0, -13.0)]
}

// Each label's area as the browser draws it. The marks are all at different places.
fn drawn_areas(tab: BrowserTab) -> List<Area> {
  List.filled_by(tab.count(css(".label")), i => {
    box = tab.bounding_box(css(":nth-child({i + 1} of #plane > :has(.label)) .label"))
    Area { left: box.x, top: box.y, right: box.x + box.width, bottom: box.y + box.height }
  })
}

fn expect_readable(tab: BrowserTab, count: Int) {
  for pixels in [1366, 390] {
    tab.resize(pixels, 800)
    (areas, plane) = (drawn_areas(tab), tab.bounding_box(css("#plane")))
    expect areas.size == count
    for i, area in areas {
      expect areas[..i].all(other => area.overlap(other) == 0.0)
      expect plane.x <= area.left and area.right <= plane.x + plane.width
      expect plane.y <= area.top and area.bottom <= plane.y + plane.height
    }
  }
}

const whole_board = "c.3900.-2900_c.3900.2900_c.-3900.2900_c.-3900.-2900_jump"

test "the labels of poles at i and 0.1 + i go to either side" with test_tabs {
  tab = open_tab("/#p.0.0.1000.1_p.1.100.1000.1_{whole_board}")
  expect tab.texts(css(".label")) == ["A ↺ +1", "B ↺ +1"]
  expect tab.attribute(css(".label", text: "A ↺ +1"), "text-anchor") == "end"
  expect_readable(tab, 2)
}

test "sixteen crowded marks can all be read, in the middle or in a corner" with test_tabs {
  set_time_limit(120s)
  (x, y) = each((0, 0), (3500, 2500), (-3750, -2750))
  marks = List.filled_by(
    16,
    i => "{if i < 8 { "p" } else { "z" }}.{i % 8}.{x + i % 4 * 50}.{y + i / 4 * 50}.1",
  )
  expect_readable(open_tab("/#{marks.join("_")}_{whole_board}"), 16)
}
