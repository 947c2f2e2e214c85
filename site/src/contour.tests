import ./complex { Complex }
import ./helpers { circle, point }

fn is_on_circle(at: Point, radius: F64) -> Bool { Complex.at(at).abs().is_near(radius, 0.002) }

test "handles on a circle give that circle, and an extra one doesn't bend it" {
  var contour = circle(0, 0, 2)
  expect contour.path().size > 100 and contour.path().all(at => is_on_circle(at, 2))
  added = contour.add_handle(contour.nearest_spot(point(-1, 3)))
  expect added == 2
  expect contour.path().all(at => is_on_circle(at, 2))
}

test "two corners and a smooth handle give a semicircle" {
  ends = [point(-2, 0), point(2, 0)].map(at => Handle { at, is_corner: true })
  path = Contour { handles: ends + [Handle { at: point(0, 2) }] }.path()
  expect path.has(point(0, 0))
  expect path.all(at => at.y == 0 or (at.y > 0 and is_on_circle(at, 2)))
}

test "a curve that's pushed against the edge keeps its shape" {
  var contour = circle(0, 0, 1)
  contour.shift(9000, -500)
  expect contour == circle(2.9, -0.5, 1)
}

test "the number of handles stays within its limits" {
  var contour = circle(0, 0, 1)
  for _ in 0..4 { contour.remove_handle(0) }
  expect contour.handles.size == 3
  for _ in 0..50 { _ = contour.add_handle(contour.nearest_spot(point(0, 1))) }
  expect contour.handles.size == 40
}

test "a curve squeezed to a point stays at that point" {
  expect circle(1, 1, 0).path().all(at => at == point(1, 1))
}
