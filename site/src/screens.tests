// The page on small screens, which is mostly phones.
import test_tabs { BoundingBox, BrowserTab, css, open_blank_tab, role }

import ./experiments { Experiment }

with test_tabs

data Screen { tab: BrowserTab, width: F64, height: F64 }

fn touch_screen(width: Int, height: Int, address: Str = "/") -> Screen {
  tab = open_blank_tab()
  tab.add_touch_screen()
  tab.resize(width, height)
  tab.visit(address)
  Screen { tab, width: F64(width), height: F64(height) }
}

fn Screen.spans(self, box: BoundingBox) -> Bool { box.x >= 0.0 and box.x + box.width <= @width }

test "Next is on a phone's screen in each experiment, with a pole selected or not" {
  set_time_limit(120s)
  (width, height) = each((320, 640), (360, 800), (390, 800))
  phone = touch_screen(width, height)
  for _ in Experiment.all {
    for has_selection in [false, true] {
      if has_selection { phone.tab.focus(role(:button, "Pole A")) }
      expect phone.spans(phone.tab.bounding_box(role(:button, "Next")))
      expect not phone.tab.overflows_horizontally(css("html"))
    }

    phone.tab.tap(role(:button, "Next"))
  }
}
