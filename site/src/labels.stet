// Finds a spot for each mark's label, where it covers no other label or mark.
import ./drawing { height, width }
import ./grid { Point }
import ./marks { Kind, Mark, most_of_a_kind, names_at }
import ./notation
import ./reading { Term }

// On a small screen, plane.css draws each label larger, about its mark. A spot has to suit both.
const scales = [1.0, 1.6]

// These are in the picture's units, and are generous.
const letter_width = 11.0
const row_height = 20.0
const mark_radius = 11.0

// `x` and `y` are from the mark to the near end of the text's baseline. Row 0 is next to the mark.
pub data Label { text: Text, at: Point, x: F64, y: F64, row: Int }

data Area { left: F64, top: F64, right: F64, bottom: F64 }

const picture = Area {
  left: -width / 2.0,
  top: -height / 2.0,
  right: width / 2.0,
  bottom: height / 2.0,
}

// The poles at a place have one label, and so do the zeros.
pub fn lay_out(placed: [Mark], terms: [Term]) -> Map<(Point, Kind), Label> {
  var labels = Map<(Point, Kind), Label>()
  for mark in placed {
    if labels.has((mark.at, mark.name.kind)) { continue }
    label = clearest_spot(mark, text_for(mark, placed, terms), labels.values(), placed)
    labels[(mark.at, mark.name.kind)] = label
  }

  labels
}

fn text_for(mark: Mark, placed: [Mark], terms: [Term]) -> Text {
  names = names_at(placed, mark.at, mark.name.kind)
  if mark.name.kind == :zero { return names }
  term = terms.first_where(term => term.pole.at == mark.at) else return "{names} cancelled"
  match term.winding {
    :whole(count) if count != 0 =>
      "{names} {if count > 0 { "↺" } else { "↻" }} {notation.signed(count)}"
    else => names
  }
}

// A pole's label goes above and to the right, and a zero's below, unless something's in the way.
fn clearest_spot(mark: Mark, text: Str, others: [Label], placed: [Mark]) -> Label {
  var tried = List<(Label, F64)>()
  for row in 0..2 * most_of_a_kind {
    for is_below in [mark.name.kind == :zero, mark.name.kind != :zero] {
      for x in [13.0, -13.0] {
        y = if is_below { 24.0 + F64(row) * row_height } else { -13.0 - F64(row) * row_height }
        label = Label { text, at: mark.at, x, y, row }
        covered = scales.sum(scale => label.trouble(others, placed, scale))
        if covered < 0.01 { return label }
        tried.push((label, covered))
      }
    }
  }

  (tried.min_by(((_, covered)) => covered) else panic("some spots were tried")).0
}

// How much of the label is off the picture, or is over something else.
fn Label.trouble(self, others: [Label], placed: [Mark], scale: F64) -> F64 {
  area = @area(scale)
  dot = Area { left: -mark_radius, top: -mark_radius, right: mark_radius, bottom: mark_radius }
  area.overlap(area)
    - area.overlap(picture)
    + others.sum(other => area.overlap(other.area(scale)))
    + placed.sum(mark => area.overlap(dot.around(mark.at, scale)))
}

// This includes the text's dark outline.
fn Label.area(self, scale: F64) -> Area {
  length = letter_width * F64(@text.char_count()) + 2.0
  left = if @x > 0.0 { @x - 2.0 } else { @x - length }
  Area { left, top: @y - 15.0, right: left + length + 2.0, bottom: @y + 4.0 }.around(@at, scale)
}

fn Area.around(self, at: Point, scale: F64) -> Area {
  (x, y) = (drawing.x(at), drawing.y(at))
  Area {
    left: x + @left * scale,
    top: y + @top * scale,
    right: x + @right * scale,
    bottom: y + @bottom * scale,
  }
}

fn Area.overlap(self, other: Area) -> F64 {
  max(min(@right, other.right) - max(@left, other.left), 0.0)
    * max(min(@bottom, other.bottom) - max(@top, other.top), 0.0)
}
