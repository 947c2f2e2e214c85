import ./helpers { point }

test "a detour is a half circle that dips under a pole which counts as above" {
  (side, dip) = each((Side.above, -200.0), (Side.below, 200.0))
  path = corners([SidedPole { at: point(1, 0), side }], 200.0, 4000.0)
  expect path[0] == FinePoint { x: -4000.0 } and path[path.size - 1] == FinePoint { x: 4000.0 }
  for corner in path[1..path.size - 1] {
    expect (corner - FinePoint { x: 1000.0 }).length().is_near(200.0, 1e-6)
  }

  expect path[path.size / 2].y.is_near(dip, 1e-6)
}

test "there's no detour for a pole that's off the axis, is on the path or has no side" {
  side = each(some(Side.on_path), none)
  poles = [SidedPole { at: point(0, 0.1), side: :above }, SidedPole { at: point(1, 0), side }]
  expect corners(poles, 200.0, 4000.0) == [FinePoint { x: -4000.0 }, FinePoint { x: 4000.0 }]
}

type Place = Int where -6 <= it <= 6

fn height_at(path: [FinePoint], x: F64) -> F64 {
  next = path.find_where(corner => corner.x > x) else panic("the path ends too soon")
  (from, to) = (path[next - 1], path[next])
  from.y + (to.y - from.y) * (x - from.x) / (to.x - from.x)
}

test "every pole is left on its own side, however they crowd" (
  on_axis: Map<Place, Bool>,
  off_axis: Map<Place, Bool>,
) {
  spacing = each(1, 40, 600)
  var poles = List<SidedPole>()
  for x, is_above in on_axis {
    poles.push(SidedPole {
      at: Point { x: x * spacing, y: 0 },
      side: if is_above { :above } else { :below },
    })
  }

  for x, is_above in off_axis {
    side: Side = if is_above { :above } else { :below }
    poles.push(SidedPole { at: Point { x: x * spacing, y: 100 * side.level }, side })
  }

  path = corners(poles, 1000.0, 16000.0)
  for pole in poles {
    height_over_path = F64(pole.at.y) - height_at(path, F64(pole.at.x))
    expect if pole.side == :above { height_over_path >= 0.49 } else { height_over_path <= -0.49 }
  }
}
