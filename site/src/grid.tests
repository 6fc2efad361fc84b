expect name(side + 1) == "A1"
expect named("J10") == 10 * side + 10
expect neighbors(named("C4")).map(name) == ["C3", "D4", "C5", "B4"]
expect neighbors(named("C4"), facing: :east).map(name) == ["D4", "C5", "B4", "C3"]
expect not are_adjacent(named("A1"), named("B2"))

test "the end of one row doesn't touch the start of the next" {
  expect not are_adjacent(side - 1, side)
  expect step(side - 1, :east) is none
}

test "a square's neighbors are one step away in each direction" (square: Square) {
  expect neighbors(square) == Direction.all.filter_map(direction => step(square, direction))
}
