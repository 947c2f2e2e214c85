// Reads the scene back from its picture, and works out what the page should say about it.
import math { tau }
import test_tabs { BrowserTab, css }

import ./grid { Point }
import ./helpers { point }
import ./marks { Mark, Name }
import ./steps { drawn_path }

pub data Sight { marks: List<Mark>, path: List<Point>, handles: Int, experiment: Text }

pub fn Sight.new(tab: BrowserTab) -> Sight {
  Sight {
    marks: List.filled_by(tab.count(css(".marker")), index => drawn_mark(tab, index)),
    path: drawn_path(tab).split(' ').list().map(pair => parse_point(pair, ',')),
    handles: tab.count(css(".knob")),
    experiment: tab.value("Experiment"),
  }
}

fn drawn_mark(tab: BrowserTab, index: Int) -> Mark {
  marker = ":nth-child({index + 1} of .marker)"
  label = tab.attribute(css(marker), "aria-label") else panic("a mark has no label")
  shift = tab.attribute(css(marker), "transform") else panic("a mark has no place")
  name = if label.starts_with("Pole ") {
    Name { kind: :pole, index: Int(label[5] - 'A') }
  } else {
    Name { kind: :zero, index: Int(label[5] - '1') }
  }

  Mark {
    name,
    at: parse_point(shift.replace("translate(", "").replace(")", ""), ' '),
    order: tab.count(css("{marker} .order")) + 1,
  }
}

fn parse_point(pair: Str, separator: u8) -> Point {
  [some(x), some(y)] =
    pair.split(separator).list().map(part => part.to_float()) else panic("that's no point")
  point(x / 100.0, y / -100.0)
}

// A pole's name, and its winding number unless the path is too close.
pub data Expected { name: Text, winding: Int? }

// This is a plain model. It measures angles and distances, and calls none of the page's geometry.
pub fn Sight.poles(self) -> List<Expected> {
  var found = List<Expected>()
  for at in Set.of(@marks.map(mark => mark.at)) {
    poles = @marks.filter(mark => mark.at == at and mark.name.kind == :pole)
    zeros = @marks.filter(mark => mark.at == at and mark.name.kind == :zero)
    if poles.sum(mark => mark.order) <= zeros.sum(mark => mark.order) { continue }
    letters = poles.map(mark => "{Char('A' + u8(mark.name.index))}")
    found.push(Expected { name: letters.sorted().join("+"), winding: turns_seen_from(at, @path) })
  }

  found.sorted_by(pole => pole.name)
}

fn turns_seen_from(pole: Point, path: [Point]) -> Int? {
  var angle = 0.0
  for i, from in path {
    to = path[(i + 1) % path.size]
    (x, y) = (F64(from.x - pole.x), F64(from.y - pole.y))
    (dx, dy) = (F64(to.x - from.x), F64(to.y - from.y))
    nearest = (-(x * dx + y * dy) / max(dx * dx + dy * dy, 1.0)).clamp(0.0, 1.0)

    // Rounding mustn't make a distance of just 100 steps look like less.
    if (x + nearest * dx).hypot(y + nearest * dy) < 100.0 - 1e-9 { return none }
    angle += (x * dy - y * dx).atan2(x * (x + dx) + y * (y + dy))
  }

  (angle / tau).round().to_int_clamped()
}
