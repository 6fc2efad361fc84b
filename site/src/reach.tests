import ./chart { Chart }
import ./grid { name, named, squares_where }

const maze = Chart("1 2 1 2\n1 1 1 2\n2 2 2 1").land()

const paths = squares_where(square => maze.height(square) == 1)

fn spread_from(names: [Str]) -> Reach { spread(names.map(named), paths) }

test "the search goes round walls, and not through corners" {
  reach = spread_from(["A1"])
  expect reach.squares.map(name) == ["A1", "A2", "B2", "C2", "C1"]
  expect way_between(named("D3"), named("A1"), paths) is none
}

test "each step leads back toward the nearest start" {
  steps = spread_from(["A1", "C1"]).steps.map(step => "{name(step.from)}-{name(step.to)}")
  expect steps == ["A2-A1", "C2-C1", "B2-A2"]
}

test "a way has both of its ends, and is the shortest" {
  expect way_between(named("C2"), named("C1"), paths) == [named("C2"), named("C1")]
  expect way_between(named("A1"), named("A1"), paths) == [named("A1")]
  expect way_between(named("A1"), named("D3"), [true; area])?.size == 6
}
