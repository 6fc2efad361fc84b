import ./chart { Chart }
import ./grid { named }

const slope = Chart("9 3** 2V\n. 2* 1").land()

fn move(from: Str, to: Str) -> Move { Move { from: named(from), to: named(to) } }

test "a move takes the top block to the next square" {
  moved = slope.after(move("B1", "C1"))
  expect ["B1", "C1"].map(name => moved.height(named(name))) == [2, 3]
  expect ["B1", "C1"].map(name => moved.ash[named(name)]) == [1, 1]
}

test "ash can be lifted onto a higher terrace" { expect slope.allows(move("B2", "B1")) }

test "rock can't be lifted" { expect not slope.allows(move("C1", "C2")) }

test "ash can't stay put, go diagonally, leave the crater or top the highest terrace" {
  expect not slope.allows(move("B1", "B1"))
  expect not slope.allows(move("B1", "C2"))
  expect not slope.allows(move("B2", "A2"))
  expect not slope.allows(move("B1", "A1"))
}

expect Chart("2V 1\n. 3*V").marked('V') == [named("A1"), named("B2")]
