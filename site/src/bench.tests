import ./bookmark { Bookmark }
import ./grid { named }
import ./samples { game_in, moves, ponds, with_paint }

const solved = Made {
  name: "Ponds",
  design: ponds,
  win: moves("C2-B2"),
  best: 2,
  bookmark: Bookmark { moves: moves("C2-C1"), made: 1 },
}

const raised = with_paint(ponds, "F2", :rock(4))

test "an edit clears the par, the score and the game, and Undo brings them back" {
  var bench = Bench(solved)
  bench.rename("The Leak")
  expect bench.made == Made { ..solved, name: "The Leak" }
  bench.redesign(raised)
  expect bench.made == Made { name: "The Leak", design: raised }

  game = game_in(raised, written: "C2-B2")
  expect game.water.surface[named("E2")] == 212 and game.outcome() == :playing
  played = Made { ..bench.made, bookmark: Bookmark { moves: game.moves, made: 1 } }
  bench.catch_up(played)
  bench.undo()
  expect bench.made == Made { ..solved, name: "The Leak" }
  bench.redo()
  expect bench.made == played
}

test "an edit that changes nothing clears nothing, and isn't a step" {
  var bench = Bench(solved)
  bench.redesign(with_paint(ponds, "F2", :rock(2)))
  bench.rename("Ponds")
  expect bench.made == solved and not bench.can_undo()
}

test "undoing a new name keeps a win that came after it" {
  var bench = Bench(Made { name: "Draft", design: ponds })
  bench.rename("Ponds")
  bench.catch_up(solved)
  bench.undo()
  expect bench.made == Made { ..solved, name: "Draft" }
  bench.catch_up(Made { ..bench.made, best: 1 })
  bench.redo()
  expect bench.made == Made { ..solved, best: 1 }
}

test "Undo can't erase another tab's edit" {
  var bench = Bench(solved)
  bench.redesign(raised)
  bench.catch_up(each(Made { name: "Theirs", design: raised }, solved))
  expect not bench.can_undo()
}

test "Undo of a slide or a rotation brings back what was there, and Redo what was won since" {
  var bench = Bench(Made { ..solved, best: none })
  before = copy bench.made
  bench.shift(each(Shift.slide(:south), Shift.rotate))
  won = Made { ..bench.made, best: 1 }
  bench.catch_up(won)
  bench.undo()
  expect bench.made == before and not bench.can_undo()
  bench.redo()
  expect bench.made == won
}

test "a slide that's refused isn't a step" {
  var bench = Bench(solved)
  expect bench.shift(:slide(:north)) fails _
  expect bench.made == solved and not bench.can_undo()
}
