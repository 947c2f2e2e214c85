// Reads the scene back from its picture, and works out what the page should say about it.
import math { tau }
import test_tabs { BrowserTab, css, role }

import ./grid { Point }
import ./helpers { point }
import ./line { Choice, Line }
import ./marks { Mark, Name }
import ./notation
import ./spline { Handle }
import ./steps { drawn_path }

// While the real line is on, the path is empty.
pub data Sight { marks: List<Mark>, path: List<Point>, line: Line?, handles: Int, experiment: Text }

pub fn Sight.new(tab: BrowserTab) -> Sight {
  is_on_line = tab.is_checked(role(:switch))
  Sight {
    marks: List.filled_by(tab.count(css(".marker")), index => drawn_mark(tab, index)),
    path: if is_on_line {
      []
    } else {
      drawn_path(tab).split(' ').list().map(pair => parse_point(pair, ','))
    },
    line: if is_on_line { drawn_line(tab) } else { none },
    handles: tab.count(css(".knob")),
    experiment: tab.value("Experiment"),
  }
}

// The arc and the direction are read from the picture, and the choices from their buttons.
fn drawn_line(tab: BrowserTab) -> Line {
  arc = tab.attribute(css(".real-line .arc"), "points") else panic("there's no arc")
  arrow = tab.attribute(css(":nth-child(1 of .arrow)"), "transform") else panic("there's no arrow")
  var seen = Line {
    arc: if arc.contains(" 0,-297 ") { :above } else { :below },
    is_reversed: arrow.ends_with("rotate(180)"),
  }

  pressed = tab.texts(css(".line-panel b + * [aria-pressed=true]"))
  for i, letter in tab.texts(css(".line-panel b")) {
    seen.choices[Int(letter[0] - 'A')] =
      Choice.all.first_where(choice => choice.label == pressed[i]) else panic("that's no choice")
  }

  seen
}

fn drawn_mark(tab: BrowserTab, index: Int) -> Mark {
  marker = ":nth-child({index + 1} of .marker)"
  label = tab.attribute(css(marker), "aria-label") else panic("a mark has no label")
  name = if label.starts_with("Pole ") {
    Name { kind: :pole, index: Int(label[5] - 'A') }
  } else {
    Name { kind: :zero, index: Int(label[5] - '1') }
  }

  Mark { name, at: drawn_place(tab, marker), order: tab.count(css("{marker} .order")) + 1 }
}

// The closed path's handles, which have to be numbered in order. A smooth one is drawn round.
pub fn handles(tab: BrowserTab) -> List<Handle> {
  List.filled_by(tab.count(css(".knob")), index => {
    knob = ":nth-child({index + 1} of .knob)[role=button][aria-label='Handle {index + 1}']"
    rounding = tab.attribute(css("{knob} rect"), "rx") else panic("a handle has no shape")
    expect rounding is "1" | "6"
    Handle { at: drawn_place(tab, knob), is_corner: rounding == "1" }
  })
}

// A piece has to be drawn exactly on the grid.
fn drawn_place(tab: BrowserTab, selector: Str) -> Point {
  shift = tab.attribute(css(selector), "transform") else panic("a piece has no place")
  at = parse_point(shift.replace("translate(", "").replace(")", ""), ' ')
  expect shift == "translate({F64(at.x) / 10.0} {F64(-at.y) / 10.0})"
  at
}

fn parse_point(pair: Str, separator: u8) -> Point {
  [some(x), some(y)] =
    pair.split(separator).list().map(part => part.to_float()) else panic("that's no point")
  point(x / 100.0, y / -100.0)
}

// A pole's name, what its winding should read, and whether it should withhold the value.
pub data Expected { name: Text, winding: Text, is_blamed: Bool }

// This is a plain model. It measures angles and distances, and calls none of the page's geometry.
pub fn Sight.poles(self) -> List<Expected> {
  var found = List<Expected>()
  for at in Set.of(@marks.map(mark => mark.at)) {
    poles = @marks.filter(mark => mark.at == at and mark.name.kind == :pole)
    zeros = @marks.filter(mark => mark.at == at and mark.name.kind == :zero)
    if poles.sum(mark => mark.order) <= zeros.sum(mark => mark.order) { continue }
    letters = poles.map(mark => "{Char('A' + u8(mark.name.index))}")
    winding = if @line is some(along) {
      winding_by_the_rules(at, Set.of(poles.map(mark => along.choices[mark.name.index])), along)
    } else {
      turns_seen_from(at, @path).map(notation.signed) else "too close"
    }

    order = poles.sum(mark => mark.order) - zeros.sum(mark => mark.order)
    is_blamed = winding is "too close" | "pinched" or (winding == "on the path" and order > 1)
    found.push(Expected { name: letters.sorted().join("+"), winding, is_blamed })
  }

  found.sorted_by(pole => pole.name)
}

pub fn Sight.fails_to_fall_off(self) -> Bool {
  @line is not none
    and @marks.sum(mark => if mark.name.kind == :pole { mark.order } else { -mark.order }) <= 0
}

fn winding_by_the_rules(at: Point, chosen: Set<Choice>, along: Line) -> Text {
  if 0 < at.y.abs() < 100 or (at.y == 0 and chosen.has(:unset)) { return "too close" }
  if at.y == 0 and chosen.size > 1 { return "pinched" }
  if at.y == 0 and chosen.has(:principal) { return "on the path" }
  is_above = at.y > 0 or (at.y == 0 and chosen.has(:plus))
  if is_above != (along.arc == :above) { return "0" }
  if is_above != along.is_reversed { "+1" } else { "−1" }
}

// This is none if the path comes nearer than `keeping` grid steps.
pub fn turns_seen_from(pole: Point, path: [Point], keeping: F64 = 100.0) -> Int? {
  var angle = 0.0
  for i, from in path {
    to = path[(i + 1) % path.size]
    (x, y) = (F64(from.x - pole.x), F64(from.y - pole.y))
    (dx, dy) = (F64(to.x - from.x), F64(to.y - from.y))
    nearest = (-(x * dx + y * dy) / max(dx * dx + dy * dy, 1.0)).clamp(0.0, 1.0)

    // Rounding mustn't make a distance of just 100 steps look like less.
    if (x + nearest * dx).hypot(y + nearest * dy) < keeping - 1e-9 { return none }
    angle += (x * dy - y * dx).atan2(x * (x + dx) + y * (y + dy))
  }

  (angle / tau).round().to_int_clamped()
}
