import ./bookmark { Bookmark }
import ./crater { Rain }
import ./grid { named, squares }
import ./land { Move }
import ./helpers/games { moves, played_in }
import ./helpers/samples { ponds, with_paint }

const solved = Made {
  name: "Ponds",
  design: ponds,
  win: moves("C2-B2"),
  best: 2,
  bookmark: Bookmark { moves: moves("C2-C1"), played: 1 },
}

const raised = with_paint(ponds, "F2", :rock(4))

test "an edit clears the par, the score and the game, and Undo brings them back" {
  var bench = Bench(solved)
  bench.rename("The Leak")
  expect bench.made() == Made { ..solved, name: "The Leak" }
  bench.redesign(raised)
  expect bench.made() == Made { name: "The Leak", design: raised }

  game = played_in(raised, moves: "C2-B2")
  expect game.water.surface[named("E2")] == 212 and game.outcome() == :playing
  played = Made { ..bench.made(), bookmark: Bookmark { moves: game.moves, played: 1 } }
  bench.catch_up(played)
  bench.undo()
  expect bench.made() == Made { ..solved, name: "The Leak" }
  bench.redo()
  expect bench.made() == played
}

test "an edit that changes nothing clears nothing, and isn't a step" {
  var bench = Bench(solved)
  bench.redesign(with_paint(ponds, "F2", :rock(2)))
  bench.rename("Ponds")
  expect bench.made() == solved and not bench.can_undo()
}

test "undoing a new name keeps a win that came after it" {
  var bench = Bench(Made { name: "Draft", design: ponds })
  bench.rename("Ponds")
  bench.catch_up(solved)
  bench.undo()
  expect bench.made() == Made { ..solved, name: "Draft" }
  bench.catch_up(Made { ..bench.made(), best: 1 })
  bench.redo()
  expect bench.made() == Made { ..solved, best: 1 }
}

test "Undo can't erase another tab's edit" {
  var bench = Bench(solved)
  bench.redesign(raised)
  bench.catch_up(each(Made { name: "Theirs", design: raised }, solved))
  expect not bench.can_undo()
}

test "Undo and Redo of a slide or a rotation keep what was won since" {
  var bench = Bench(Made { ..solved, best: none })
  before = copy bench.made()
  bench.shift(each(Shift.slide(:south), Shift.rotate))
  won = Made { ..bench.made(), best: 1 }
  bench.catch_up(won)
  bench.undo()
  expect bench.made() == Made { ..before, best: 1 } and not bench.can_undo()
  bench.redo()
  expect bench.made() == won
}

test "a slide that's refused isn't a step" {
  var bench = Bench(solved)
  expect bench.shift(:slide(:north)) fails _
  expect bench.made() == solved and not bench.can_undo()
}

type Deed = repaint | rename | shift(Shift) | play(best: u8) | undo | redo

// A slow model of Undo. Each repainting starts a new crater, which has one par, score and game. A
// stage is one of those craters, under some name and after some slides and rotations.
data Stage { crater: Int, name: Name, shifts: List<Shift> = [] }

fn Stage.made(self, craters: [Made]) -> Made {
  var made = Made { ..craters[@crater], name: @name }
  for shift in @shifts { made = shifted(made, shift) }
  made
}

test "only a repainting parts a crater from its par, score and game, however Undo and Redo go" (
  deeds: List<Deed>,
) {
  set_time_limit(120s)
  var bench = Bench(solved), craters: List<Made> = [solved]
  var stages: List<Stage> = [Stage { crater: 0, name: "Ponds" }], at = 0
  for count, deed in deeds {
    var next = copy stages[at]
    match deed {
      :repaint => {
        design = Design {
          ..bench.made().design,
          forecast: [Rain(bench.made().design.forecast[0] % 100 + 1)],
        }

        bench.redesign(design)
        craters.push(Made { name: next.name, design })
        next = Stage { crater: craters.size - 1, name: next.name }
      }
      :rename => {
        next.name = Name("Ponds {count}")
        bench.rename(next.name)
      }
      :shift(shift) => {
        bench.shift(shift) catch _ { continue }
        next.shifts.push(shift)
      }
      :play(best) => {
        // The bench never plays these moves, so any will do.
        game: List<Move> = [Move { from: squares[best % 100], to: squares[best % 100 + 1] }]
        edit crater = craters[next.crater]
        crater = Made {
          ..crater,
          win: game + game,
          best: Size(best),
          bookmark: Bookmark { moves: game, played: 1 },
        }

        bench.catch_up(next.made(craters))
      }
      :undo => {
        bench.undo()
        at = max(at - 1, 0)
      }
      :redo => {
        bench.redo()
        at = min(at + 1, stages.size - 1)
      }
    }

    if deed is :repaint | :rename | :shift(_) {
      at += 1
      stages.truncate(at)
      stages.push(next)
    }

    expect bench.made() == stages[at].made(craters)
  }
}
