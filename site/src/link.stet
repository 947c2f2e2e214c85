// Writes a scene as text for a link, such as "p.0.0.0.1_s.900.0_c.0.900_s.-900.0_r_twice".
// That's its poles and zeros, its smooth and corner handles, "r" for reversed, and its experiment.
// A pole's choice comes after its order, as in "p.0.0.0.1.plus". "line" turns the switch on, and
// "below" and "leftward" are the line's arc and direction.
import ./contour { Contour, Handles }
import ./experiments { Experiment }
import ./grid { Coordinate, Point }
import ./line { Choice, Line }
import ./marks { Index, Mark, Name, Order }
import ./scene { Scene }
import ./spline { Handle }

pub fn encode(shown: Scene) -> Text {
  var words = List<Text>()
  for mark in shown.marks {
    letter = if mark.name.kind == :pole { "p" } else { "z" }
    choice = shown.line.choices[mark.name.index]
    ending = if mark.name.kind == :pole and choice != :unset { ".{choice.name}" } else { "" }
    words.push("{letter}.{mark.name.index}.{mark.at.x}.{mark.at.y}.{mark.order}{ending}")
  }

  for handle in shown.contour.handles {
    words.push("{if handle.is_corner { "c" } else { "s" }}.{handle.at.x}.{handle.at.y}")
  }

  if shown.contour.is_reversed { words.push("r") }
  if shown.is_on_line { words.push("line") }
  if shown.line.arc == :below { words.push("below") }
  if shown.line.is_reversed { words.push("leftward") }

  // This goes last, so that a link that's been cut short can't pass for another scene.
  words.push(shown.experiment.name)
  words.join("_")
}

// Anyone can write a link, so this gives none for any scene that the page couldn't have made.
pub fn decode(text: Str) -> Scene? {
  // Every mark can be reached, and a name in a warning or the log can mean only one of them.
  claim if result is some(linked) {
    every i, mark in linked.marks {
      mark.at.is_on_board() and every j in 0..i { linked.marks[j].name != mark.name }
    }
  }

  (rest, some(title)) = text.cut_last('_') else return none
  var placed = List<Mark>(), handles = List<Handle>(), is_reversed = false
  var along = Line {}, is_on_line = false
  for word in rest.split('_') {
    parts = word.split('.').list()
    match parts {
      [letter, index, x, y, order, ..] if letter is "p" | "z" => {
        name = Name {
          kind: if letter == "p" { :pole } else { :zero },
          index: try Index.of(try index.to_int()),
        }

        if placed.any(mark => mark.name == name) { return none }
        placed.push(Mark { name, at: try place(x, y), order: try Order.of(try order.to_int()) })
        match parts[5..] {
          [] => {}
          [choice] if name.kind == :pole => along.choices[name.index] = try Choice.from_name(choice)
          else => return none
        }
      }
      [letter, x, y] if letter is "s" | "c" =>
        handles.push(Handle { at: try place(x, y), is_corner: letter == "c" })
      ["r"] => is_reversed = true
      ["line"] => is_on_line = true
      ["below"] => along.arc = :below
      ["leftward"] => along.is_reversed = true
      else => return none
    }
  }

  Scene {
    experiment: try Experiment.from_name(title),
    marks: placed,
    contour: Contour { handles: try Handles.of(handles), is_reversed },
    line: along,
    is_on_line,
  }
}

fn place(x: Str, y: Str) -> Point? {
  point = Point { x: try Coordinate.of(try x.to_int()), y: try Coordinate.of(try y.to_int()) }
  if point.is_on_board() { point } else { none }
}
