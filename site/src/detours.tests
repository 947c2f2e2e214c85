import ./helpers { point }

test "a detour is a half circle that dips under a pole which counts as above" {
  level = each(1, -1)
  path = corners([Obstacle { at: point(1, 0), level }], 200.0, 4000.0)
  expect path[0] == Complex { re: -4000.0 } and path[path.size - 1] == Complex { re: 4000.0 }
  for corner in path[1..path.size - 1] {
    expect (corner - Complex { re: 1000.0 }).abs().is_near(200.0, 1e-6)
  }

  expect path[path.size / 2].im.is_near(-200.0 * F64(level), 1e-6)
}

test "there's no detour for a pole that's off the axis, or on the path" {
  poles = [Obstacle { at: point(0, 0.1), level: 1 }, Obstacle { at: point(1, 0), level: 0 }]
  expect corners(poles, 200.0, 4000.0) == [Complex { re: -4000.0 }, Complex { re: 4000.0 }]
}

type Place = Int where -6 <= it <= 6

fn height_at(path: [Complex], x: F64) -> F64 {
  next = path.find_where(corner => corner.re > x) else panic("the path ends too soon")
  (from, to) = (path[next - 1], path[next])
  from.im + (to.im - from.im) * (x - from.re) / (to.re - from.re)
}

test "every pole is left on its own side, however they crowd" (
  on_axis: Map<Place, Bool>,
  off_axis: Map<Place, Bool>,
) {
  spacing = each(1, 40, 600)
  var poles = List<Obstacle>()
  for x, is_above in on_axis {
    poles.push(Obstacle {
      at: Point { x: x * spacing, y: 0 },
      level: if is_above { 1 } else { -1 },
    })
  }

  for x, is_above in off_axis {
    level = if is_above { 1 } else { -1 }
    poles.push(Obstacle { at: Point { x: x * spacing, y: 100 * level }, level })
  }

  path = corners(poles, 1000.0, 16000.0)
  for pole in poles {
    expect (F64(pole.at.y) - height_at(path, F64(pole.at.x))) * F64(pole.level) >= 0.49
  }
}
