import ./craters { craters }
import ./game { Game }
import ./grid { named }
import ./helpers/games { ledger, played_in }
import ./helpers/samples { basin, ponds }

test "Ponds starts with two lakes, and is won in two moves or in one" {
  start = played_in(ponds)
  expect ["B2", "D2", "E2"].map(name => Int(start.water.surface[named(name)])) == [400, 102, 102]
  expect ledger(start) == "204 = 204 + 0"

  first = played_in(ponds, moves: "C2-C1")
  expect ledger(first) == "294 = 224 + 70" and first.outcome() == :playing
  expect first.boats == [named("E2")] and first.water.surface[named("E2")] == 162

  second = played_in(ponds, moves: "C2-C1 B3-B2")
  expect ledger(second) == "384 = 200 + 184" and second.outcome() == :won

  quick = played_in(ponds, moves: "C2-B2")
  expect ledger(quick) == "294 = 200 + 94" and quick.outcome() == :won
}

test "a crater that fills the map is won on the eighth move" {
  expect ledger(played_in(basin)) == "64 = 64 + 0"
  game = played_in(basin, moves: "E5-F5 F5-E5 ".repeat(4))
  expect ledger(game) == "80064 = 51100 + 28964" and game.outcome() == :won
}

test "a copy of one of the ten plays just as it does" {
  original = craters[each(0..craters.size)]
  var game = Game(original), copied = Game(design_of(original).crater())
  expect copied.crater.voyages == original.voyages and copied.crater.village == original.village
  expect copied.crater.forecast == original.forecast
  for move in original.solution {
    expect (copied.land, copied.water, ledger(copied)) == (game.land, game.water, ledger(game))
    game = game.after(move) else panic("not allowed")
    copied = copied.after(move) else panic("not allowed")
  }

  expect copied.outcome() == :won and ledger(copied) == ledger(game)
}

test "a boat keeps its name when it's the only one" {
  var plots = ponds.plots
  plots[named("D2")].fixture = :boat(:heather)
  plots[named("E2")].fixture = :jetty(:heather, 200)
  expect Design { ..ponds, plots }.crater().voyages.map(voyage => voyage.boat) == [:heather]
}
