// What a press on the plane takes hold of, and where a drag then puts it.
import ./grid { Point, nearest_on_board }
import ./marks { Mark }
import ./scene { Piece, Scene }

// Marks land on multiples of 0.05, which keeps the formula short.
pub const snap_steps = 50

// A mark that comes this near to another lands right on it, so that they're easy to cancel.
const magnet_steps = 140

pub data Grip {
  // The scene at the press. If that was on the bare curve, this has a new handle there.
  scene: Scene,
  piece: Piece?,
  pressed_at: Point,
}

// `reach` is how far from a piece a press can be and still take it. A press that's near nothing
// takes the whole path, or nothing if that's the real line.
pub fn Grip.new(start: Scene, at: Point, reach: Int, preferred: Piece?) -> Grip {
  claim if start.is_on_line { result.scene == start }

  var grip = Grip { scene: start, piece: :path, pressed_at: at }
  if nearest_piece(start, at, reach, preferred) is some(piece) { return Grip { ..grip, piece } }
  if start.is_on_line { return Grip { ..grip, piece: none } }

  spot = start.contour.nearest_spot(at)
  if spot.at.is_within(reach, at) and grip.scene.contour.add_handle(spot) is some(index) {
    grip.piece = :handle(index)
  }

  grip
}

// Of several pieces at one place, this takes the preferred one, or else the first.
fn nearest_piece(among: Scene, at: Point, reach: Int, preferred: Piece?) -> Piece? {
  near = places(among).filter(((_, place)) => place.is_within(reach, at))
  (try near.min_by(((piece, place)) => (place.squared_distance(at), preferred != piece))).0
}

// The marks, from the latest, and then any handles that are showing.
fn places(among: Scene) -> List<(Piece, Point)> {
  var found: List<(Piece, Point)> =
    among.marks.reversed().map(mark => (Piece.mark(mark.name), mark.at))
  for index, handle in among.contour.handles { found.push((:handle(index), handle.at)) }
  found.filter(((piece, _)) => among.place_of(piece) is not none)
}

// The pieces at one place take turns. This gives the one after `selected`, or itself if it's alone.
pub fn next_in_turn(among: Scene, selected: Piece?) -> Piece? {
  current = try selected
  stack = places(among).filter(((_, place)) => place == among.place_of(current))
  turn = try stack.find_where(((piece, _)) => piece == current)
  stack[(turn + 1) % stack.size].0
}

// The scene with the pointer at `to`. It's worked out from the press, so errors can't build up.
pub fn Grip.pulled(self, to: Point) -> Scene {
  claim if @scene.is_on_line { result.contour == @scene.contour }

  piece = @piece else return @scene
  var moved = @scene
  moved.move_by(piece, to.x - @pressed_at.x, to.y - @pressed_at.y)
  if piece is :mark(name) {
    others = @scene.marks.filter(mark => mark.name != name)
    moved.change_mark(name, mark => Mark { ..mark, at: landing(mark.at, others) })
  }

  moved
}

// Where a mark comes to rest if it's dropped at `at`.
pub fn landing(at: Point, others: [Mark]) -> Point {
  nearest = others.min_by(mark => mark.at.squared_distance(at))
  if nearest is some(mark) and mark.at.is_within(magnet_steps, at) { return mark.at }
  nearest_on_board(snapped(at.x), snapped(at.y))
}

fn snapped(steps: Int) -> Int { (steps + snap_steps / 2).floor_div(snap_steps) * snap_steps }
