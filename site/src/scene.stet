// What's on the board, and the changes that a person can make to it.
import ./circling { circle_around }
import ./contour { Contour }
import ./experiments { Experiment }
import ./grid { Point, nearest_on_board }
import ./line { Line }
import ./marks { Kind, Mark, Name, most_of_a_kind }

// A new mark is put more than this many grid steps from the path and the other marks.
const elbow_room = 500

// `experiment` is the one that this scene began as. The path is either the contour or the line, and
// the other is kept as it was.
pub data Scene {
  marks: List<Mark>,
  contour: Contour,
  experiment: Experiment = :jump,
  line: Line = Line {},
  is_on_line: Bool = false,
}

// Something that can be picked up.
pub type Piece = mark(Name) | handle(Size) | path

pub fn Scene.mark(self, name: Name) -> Mark? { @marks.first_where(mark => mark.name == name) }

// The path as a whole is wherever its first handle is. While the line is on, only marks are there.
pub fn Scene.place_of(self, piece: Piece) -> Point? {
  if @is_on_line and piece is not :mark(_) { return none }
  match piece {
    :mark(name) => @mark(name)?.at
    :handle(index) => @contour.handles.get(index)?.at
    :path => @contour.handles[0].at
  }
}

// Finds one of this scene's pieces in a scene that's one undo or redo away, if it's still there.
pub fn Scene.same_piece_in(self, other: Scene, piece: Piece) -> Piece? {
  claim if result is some(found) { other.place_of(found) is not none }
  claim if piece is not :handle(_) {
    is_there = other.experiment == @experiment and other.place_of(piece) is not none
    result == if is_there { some(piece) } else { none }
  }

  if other.experiment != @experiment { return none }
  found: Piece = match piece {
    :handle(index) => :handle(try @contour.same_handle_in(other.contour, index))
    else => piece
  }

  if other.place_of(found) is none { none } else { found }
}

pub fn Scene.move_by(edit self, piece: Piece, right: Int, up: Int) {
  claim if @is_on_line { @contour == old @contour }

  from = @place_of(piece) else return
  to = nearest_on_board(from.x + right, from.y + up)
  match piece {
    :mark(name) => @change_mark(name, mark => Mark { ..mark, at: to })
    :handle(index) => @contour.move_handle(index, to)
    :path => @contour.shift(right, up)
  }
}

pub fn Scene.change_mark(edit self, name: Name, changed: fn(Mark) -> Mark) {
  @marks = @marks.map(mark => if mark.name == name { changed(mark) } else { mark })
}

pub fn Scene.can_remove(self, piece: Piece) -> Bool {
  piece is :mark(_) or (piece is :handle(_) and @contour.can_lose_handle())
}

pub fn Scene.remove(edit self, piece: Piece) {
  claim if @is_on_line { @contour == old @contour }

  if @place_of(piece) is none { return }
  match piece {
    :mark(name) => {
      @marks.retain(mark => mark.name != name)
      if name.kind == :pole { @line.choices[name.index] = :unset }
    }
    :handle(index) => @contour.remove_handle(index)
    :path => {}
  }
}

pub fn Scene.reversed(self) -> Scene {
  claim if @is_on_line { result.contour == @contour }

  if @is_on_line { return Scene { ..self, line: @line.reversed() } }
  Scene { ..self, contour: @contour.reversed() }
}

// The scene with a circle around this pole as its closed path. It fails if there's no room for one.
pub fn Scene.circled(self, pole: Mark) -> Scene {
  // Only the closed path changes, and not even that while the line is on.
  claim if succeeds { result == Scene { ..self, contour: result.contour } }
  claim if @is_on_line { succeeds and result == self }
  claim if succeeds and not @is_on_line { result.contour == circle_around(pole.at, @marks) }

  if @is_on_line { return self }
  Scene { ..self, contour: circle_around(pole.at, @marks) }
}

// The first name that isn't in use, or none if there's no room for another mark of this kind.
pub fn Scene.free_name(self, kind: Kind) -> Name? {
  claim if result is some(name) {
    name.kind == kind and every mark in @marks { mark.name != name }
  }

  for index in 0..most_of_a_kind {
    name = Name { kind, index }
    if @mark(name) is none { return name }
  }

  none
}

// A place for a new mark: near the origin, and with nothing else there if that's possible.
pub fn Scene.free_place(self) -> Point {
  axis = List.filled_by(13, i => Point { x: 500 * i - 3000, y: 0 })
  taken = @marks.map(mark => mark.at) + if @is_on_line { axis } else { @contour.path() }
  var places = List<Point>()
  for x in -3000..=3000 by 500 {
    for y in -2000..=2000 by 500 { places.push(Point { x, y }) }
  }

  places.sort_by(place => place.squared_distance(Point { x: 0, y: 0 }))
  places.first_where(place => not taken.any(other => other.is_within(elbow_room, place)))
    else places[0]
}
