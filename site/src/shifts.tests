import ./craters { craters }
import ./design { blank, design_of }
import ./edits { reason }
import ./grid { name, named }
import ./link { pack, receive, unpack }
import ./made { copy_of, is_won_in_par }
import ./helpers/games { expect_the_same_play, moves }
import ./helpers/samples { basin, ponds, with_paint }

const shifts: List<Shift> = Direction.all.map(way => Shift.slide(way)) + [Shift.rotate]

const solved = Made {
  name: "Ponds",
  design: ponds,
  win: moves("C2-B2"),
  best: 2,
  bookmark: Bookmark { moves: moves("C2-C1 B3-B2"), played: 1 },
}

expect shifts.map(shift => name(shift.carry(named("C2")))) == ["C1", "D2", "C3", "B2", "I3"]

expect ["A1", "J1", "J10", "A10"].map(it => name(Shift.rotate.carry(named(it))))
  == ["J1", "J10", "A10", "A1"]

test "everything on the map moves together, with the moves of the par and the game" {
  moved = shifted(solved, :rotate)
  for (from, to) in [("B2", "I2"), ("C2", "I3"), ("D2", "I4"), ("E2", "I5"), ("D3", "H4")] {
    expect moved.design.plots[named(to)] == ponds.plots[named(from)]
  }

  expect moved.design.plots[named("A1")] == Plot {} and moved.design.forecast == ponds.forecast
  expect moved == Made {
    ..solved,
    design: moved.design,
    win: moves("I3-I2"),
    bookmark: Bookmark { moves: moves("I3-J3 H2-I2"), played: 1 },
  }
}

fn refusal_of(way: Direction) -> Text {
  _ = shifted(Made { name: "Basin", design: basin }, :slide(way)) catch refusal {
    return reason(refusal)
  }

  ""
}

test refusal_of {
  :north => "That would push the rock at A1 off the map."
  :east  => "That would push the rock at J1 off the map."
  :south => "That would push the rock at A10 off the map."
  :west  => "That would push the rock at A1 off the map."
}

test "an empty map stays as it is" {
  empty = Made { name: "Untitled", design: blank }
  expect shifted(empty, shifts[each(0..5)]) == empty
}

// Five of these have a win that depends on which way the water goes in a tie.
test "a copy of one of the ten plays the same in each rotation, and its link opens" {
  original = craters[each(0..craters.size)]
  first = copy_of(original.name, design_of(original), original.solution)
  var made = first
  for _ in 0..4 {
    expect_the_same_play(made, :rotate, made.win)
    made = shifted(made, :rotate)
    expect is_won_in_par(made.crater()) and unpack(pack(made)) == made
  }

  expect made == first
}

test "a rotated crater keeps its water's order through other edits" {
  moved = shifted(Made { ..solved, win: moves("C2-C1 B3-B2") }, :rotate)
  design = with_paint(with_paint(moved.design, "J1", :rock(6)), "J1", :rock(5))
  expect design == moved.design and edits.with_rains(design, [5, 5, 5]) == design
  expect not is_won_in_par(Made { ..moved, design: Design { ..design, facing: :north } }.crater())
}

test "a moved crater's link doesn't replace the unmoved one" {
  var kept = Map<Text, Made>()
  kept["unmoved"] = solved
  arrival = receive(pack(shifted(solved, each(Shift.slide(:east), Shift.rotate))), kept)
  expect arrival is some(it) and it.id is none
}
