import ./helpers { point, pole, zero }

test "a pole and a zero at the same place leave nothing" {
  expect factors([pole(0, 1, 1), zero(0, 1, 1)]).size == 0
}

test "a zero that misses by one grid step cancels nothing" {
  found = factors([pole(0, 1, 1), zero(0, 1.001, 1)])
  expect found.get(point(1, 1)) == -1 and found.get(point(1.001, 1)) == 1
}

test "orders cancel one for one" {
  expect factors([pole(0, 0, 0, order: 3), zero(0, 0, 0)]).values() == [-2]
  expect factors([pole(0, 0, 0), zero(0, 0, 0, order: 2)]).values() == [1]
}

test "poles at the same place merge" {
  stacked = [pole(2, 0, 0), pole(1, 1, 0), pole(0, 0, 0, order: 2)]
  expect factors(stacked).get(point(0, 0)) == -3
  expect names_at(stacked, point(0, 0), :pole) == "A+C"
}

test "each name has its own spelling" {
  expect List.filled_by(8, index => Name { kind: :pole, index }.short()).join("") == "ABCDEFGH"
  expect List.filled_by(8, index => Name { kind: :zero, index }.short()).join("") == "12345678"
}
