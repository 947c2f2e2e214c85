// What's on the board, and the changes that a person can make to it.
import ./contour { Contour }
import ./grid { Point, nearest_on_board }
import ./marks { Mark, Name }

pub data Scene { marks: List<Mark>, contour: Contour }

// Something that can be picked up.
pub type Piece = mark(Name) | handle(Size) | path

pub fn Scene.mark(self, name: Name) -> Mark? { @marks.first_where(mark => mark.name == name) }

// The path as a whole is wherever its first handle is.
pub fn Scene.place_of(self, piece: Piece) -> Point? {
  match piece {
    :mark(name) => @mark(name)?.at
    :handle(index) => @contour.handles.get(index)?.at
    :path => @contour.handles[0].at
  }
}

pub fn Scene.move_by(edit self, piece: Piece, right: Int, up: Int) {
  from = @place_of(piece) else return
  to = nearest_on_board(from.x + right, from.y + up)
  match piece {
    :mark(name) => @change_mark(name, mark => Mark { ..mark, at: to })
    :handle(index) => @contour.move_handle(index, to)
    :path => @contour.shift(right, up)
  }
}

pub fn Scene.change_mark(edit self, name: Name, changed: fn(Mark) -> Mark) {
  @marks = @marks.map(mark => if mark.name == name { changed(mark) } else { mark })
}
