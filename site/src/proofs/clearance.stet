part of clearance

// A spot's gap from the pole has one part across the edge, and one part along it.
proof fn gap_by_pythagoras(from: Point, to: Point, share: Share, pole: Point) {
  spec across = side(from, to, pole) * share.whole
  spec along = from.squared_distance(to) * share.part - progress(from, to, pole) * share.whole
  claim squared_gap(from, to, share, pole) * from.squared_distance(to)
    == across * across + along * along

  spec x = (from.x - pole.x) * share.whole + (to.x - from.x) * share.part
  spec y = (from.y - pole.y) * share.whole + (to.y - from.y) * share.part
  lagrange_identity(x, y, to.x - from.x, to.y - from.y, across, along)
}

proof fn lagrange_identity(x: Int, y: Int, u: Int, v: Int, cross: Int, dot: Int) {
  require cross == x * v - y * u and dot == x * u + y * v
  claim (x * x + y * y) * (u * u + v * v) == cross * cross + dot * dot
}

// The foot of the perpendicular from the pole has no gap along the edge.
proof fn foot_is_close(from: Point, to: Point, foot: Share, pole: Point) {
  spec length = from.squared_distance(to)
  spec across = side(from, to, pole)

  require foot.part == progress(from, to, pole) and foot.whole == length
  require length > 0 and across * across < radius * radius * length

  claim squared_gap(from, to, foot, pole) < radius * radius * foot.whole * foot.whole

  gap_by_pythagoras(from, to, foot, pole)
  spec along = length * foot.part - progress(from, to, pole) * foot.whole
  leg_is_all(squared_gap(from, to, foot, pole), length, across, along, foot.whole)
}

proof fn leg_is_all(gap: Int, length: Int, across: Int, along: Int, whole: Int) {
  require gap * length == (across * whole) * (across * whole) + along * along
  require along == 0 and whole == length
  require length > 0 and across * across < radius * radius * length
  claim gap < radius * radius * whole * whole
}

// An edge that sets off away from the pole is nearest to it at its start.
proof fn start_is_nearest(from: Point, to: Point, share: Share, pole: Point) {
  require is_close_at(from, to, share, pole) and progress(from, to, pole) <= 0
  claim from.squared_distance(pole) < radius * radius

  (part, whole) = (share.part, share.whole)

  // Neither of the last two terms can make the gap smaller.
  prove squared_gap(from, to, share, pole)
    == from.squared_distance(pole) * (whole * whole)
      - 2 * progress(from, to, pole) * (part * whole)
      + from.squared_distance(to) * (part * part)
  product_is_not_negative(from.squared_distance(to), part * part)
}

proof fn nearest_spot_is_nearest(from: Point, to: Point, share: Share, pole: Point) {
  require is_close_at(from, to, share, pole)

  spec along = progress(from, to, pole)
  spec length = from.squared_distance(to)
  spec across = side(from, to, pole)
  claim if along <= 0 { from.squared_distance(pole) < radius * radius }
  claim if along >= length { to.squared_distance(pole) < radius * radius }
  claim if length > 0 { across * across < radius * radius * length }

  if along <= 0 { start_is_nearest(from, to, share, pole) }
  if along >= length {
    rest = Share { part: share.whole - share.part, whole: share.whole }
    start_is_nearest(to, from, rest, pole)
  }

  if length > 0 {
    gap_by_pythagoras(from, to, share, pole)
    leg_is_shorter(
      squared_gap(from, to, share, pole),
      length,
      across,
      length * share.part - along * share.whole,
      share.whole,
    )
  }
}

proof fn leg_is_shorter(gap: Int, length: Int, across: Int, along: Int, whole: Int) {
  require gap * length == (across * whole) * (across * whole) + along * along
  require length > 0 and gap < radius * radius * whole * whole
  claim across * across < radius * radius * length
}

proof fn product_is_not_negative(a: Int, b: Int) {
  require a >= 0 and b >= 0
  claim a * b >= 0
}

proof fn an_edge_grazes_either_way(from: Point, to: Point, pole: Point) {
  claim edge_grazes(to, from, pole) == edge_grazes(from, to, pole)
}

proof fn a_reversed_path_grazes_too(path: [Point], pole: Point) {
  claim if grazes(path, pole) { grazes(path.reversed(), pole) }

  (size, back) = (path.size, path.reversed())
  prove every i in 0..size {
    if edge_grazes(path[i], path[(i + 1) % size], pole) { grazes(back, pole) }
  } by {
    an_edge_grazes_either_way(path[i], path[(i + 1) % size], pole)
  }
}
