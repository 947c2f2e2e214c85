part of winding

proof fn open_crossings_from_the_front(path: [Point], center: Point) {
  require path.size >= 2
  claim open_crossings(path, center)
    == crossing(path[0], path[1], center) + open_crossings(path[1..], center)

  if path.size > 2 { open_crossings_from_the_front(path[..path.size - 1], center) }
}

proof fn open_crossings_reversed(path: [Point], center: Point) {
  claim open_crossings(path.reversed(), center) == -open_crossings(path, center)

  if path.size >= 2 {
    open_crossings_from_the_front(path, center)
    open_crossings_reversed(path[1..], center)
    prove path.reversed()[..path.size - 1] == path[1..].reversed()
  }
}
