import ./chart { Chart }
import ./grid { name, named, squares_where }

const maze = Chart("1 2 1 2\n1 1 1 2\n2 2 2 1").land()

fn spread_from(names: [Str]) -> Reach {
  spread(names.map(named), squares_where(square => maze.height(square) == 1))
}

test "the search goes round walls, and not through corners" {
  reach = spread_from(["A1"])
  expect reach.squares.map(name) == ["A1", "A2", "B2", "C2", "C1"]
  expect reach.way_back(named("D3")) is none
}

test "the way back leads to the nearest start" {
  reach = spread_from(["A1", "C1"])
  expect reach.way_back(named("C2")) == [named("C2"), named("C1")]
  expect reach.way_back(named("A1")) == [named("A1")]
}
