// The closed curve that a person pulls about by its handles.
import ./grid { Point, board_x, board_y, nearest_on_board }
import ./spline { Handle, span }

pub const fewest_handles = 3
pub const most_handles = 40

pub type Handles = List<Handle> where fewest_handles <= it.size <= most_handles

// Reversing flips a flag and leaves the handles alone, so rounding can't nudge the curve.
pub data Contour { handles: Handles, is_reversed: Bool = false }

// Six smooth handles, evenly spaced, that go counterclockwise from the center's right.
pub fn ring(center: Point, radius: Int) -> Handles {
  (half, rise) = (radius / 2, ring_rise(radius))
  offsets = [(radius, 0), (half, rise), (-half, rise), (-radius, 0), (-half, -rise), (half, -rise)]
  offsets.map(((right, up)) => Handle { at: Point { x: center.x + right, y: center.y + up } })
}

// Says that all of a ring's handles would be on the board.
pub fn ring_fits(center: Point, radius: Int) -> Bool {
  center.x.abs() + radius <= board_x and center.y.abs() + ring_rise(radius) <= board_y
}

// The radius times sin 60°, to the nearest step.
fn ring_rise(radius: Int) -> Int { (radius * 866_025 + 500_000) / 1_000_000 }

fn curve_through(handles: [Handle]) -> List<Point> {
  var points = List<Point>()
  for index in 0..handles.size { points.append(span(handles, index)) }
  points
}

// These points are the path. The same ones are drawn, counted and integrated along.
pub fn Contour.path(self) -> List<Point> {
  points = curve_through(@handles)
  if @is_reversed { points.reversed() } else { points }
}

pub fn Contour.reversed(self) -> Contour {
  claim result.path() == @path().reversed()

  Contour { ..self, is_reversed: not @is_reversed }
}

pub fn Contour.move_handle(edit self, index: Size, to: Point) {
  @handles[index] = Handle { ..@handles[index], at: nearest_on_board(to.x, to.y) }
}

// Slides the whole curve, keeping its shape, until a handle meets the edge of the board.
pub fn Contour.shift(edit self, right: Int, up: Int) {
  var dx = right, dy = up
  for handle in @handles {
    dx = dx.clamp(-board_x - handle.at.x, board_x - handle.at.x)
    dy = dy.clamp(-board_y - handle.at.y, board_y - handle.at.y)
  }

  @handles = @handles.map(handle => Handle {
    ..handle,
    at: Point { x: handle.at.x + dx, y: handle.at.y + dy },
  })
}

// Finds a handle in a contour that's one change away. Its index shifts if an earlier handle was
// added or removed, and it's gone if it was itself, or if the whole path was replaced.
pub fn Contour.same_handle_in(self, other: Contour, index: Size) -> Size? {
  (mine, theirs) = (@handles, other.handles)
  for shifted in [index, index + theirs.size - mine.size] {
    if shifted >= 0 and theirs.get(shifted) == mine[index] { return shifted }
  }

  // The handle has changed, either alone or because the path slid.
  if mine.size != theirs.size { return none }
  var edited = self, slid = self
  edited.handles[index] = theirs[index]
  slid.shift(theirs[0].at.x - mine[0].at.x, theirs[0].at.y - mine[0].at.y)
  if other == edited or other == slid { index } else { none }
}

// A point of the curve, and the handle that it comes after.
pub data Spot { at: Point, after: Size }

pub fn Contour.nearest_spot(self, to: Point) -> Spot {
  var nearest = Spot { at: @handles[0].at, after: 0 }
  for after in 0..@handles.size {
    for at in span(@handles, after) {
      if at.squared_distance(to) < nearest.at.squared_distance(to) { nearest = Spot { at, after } }
    }
  }

  nearest
}

// The spot that's halfway from a handle to the next.
pub fn Contour.spot_after(self, index: Size) -> Spot {
  stretch = span(@handles, index)
  Spot { at: stretch[stretch.size / 2], after: index }
}

pub fn Contour.can_gain_handle(self) -> Bool { @handles.size < most_handles }

// Returns the new handle's index, or none if there are too many already.
pub fn Contour.add_handle(edit self, spot: Spot) -> Size? {
  if not @can_gain_handle() { return none }
  @handles.insert(spot.after + 1, Handle { at: nearest_on_board(spot.at.x, spot.at.y) })
  spot.after + 1
}

pub fn Contour.can_lose_handle(self) -> Bool { @handles.size > fewest_handles }

pub fn Contour.remove_handle(edit self, index: Size) {
  if @can_lose_handle() { _ = @handles.remove(index) }
}

pub fn Contour.switch_corner(edit self, index: Size) {
  @handles[index].is_corner = not @handles[index].is_corner
}
