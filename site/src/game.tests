import ./crater { written_move }
import ./grid { name, named }
import ./helpers/games { after_moves }

// A tarn at B2 is held back by a block of ash. Below it are a boat, its jetty and a house.
fn tarn(barrels: Size, mark: Level = 170, forecast: [Rain] = [10, 10]) -> Game {
  chart = "6 6 6 6 6 6 6\n6 2 4** 1a 1A 2V 6\n6 6 6 6 6 6 6"
  Game(Crater("Tarn", chart: chart, marks: [mark], lakes: [("B2", barrels)], forecast: forecast))
}

test "a notch lets the tarn down, and floats the boat to its jetty" {
  start = tarn(195, mark: 175)
  expect start.fallen == 200 and start.outcome() == :playing

  // The harbor had 4 barrels. It gets 96 from the tarn, and 50 of rain.
  game = after_moves(start, "C2-C1")
  expect game.water.surface[named("B2")] == 300 and game.water.surface[named("E2")] == 175
  expect (game.fallen, game.water.barrels(), game.lost) == (410, 250, 160)
  expect game.boats == [named("E2")] and game.outcome() == :won
}

test "the shore may be five centimeters from its mark, but not six" {
  marks: List<Level> = [169, 170, 180, 181]
  outcomes = marks.map(mark => after_moves(tarn(195, mark: mark), "C2-C1").outcome())
  expect outcomes == [:playing, :won, :won, :playing]
}

test "a boat needs twenty centimeters of water" {
  shallow = after_moves(tarn(129, mark: 120, forecast: [1, 1]), "C2-C1")
  expect shallow.water.depth(named("D2")) == 19
  expect shallow.boats == [named("D2")] and shallow.outcome() == :playing
  expect after_moves(tarn(130, mark: 120, forecast: [1, 1]), "C2-C1").outcome() == :won
}

test "a wet house loses the game, even with every boat home" {
  game = after_moves(tarn(195, mark: 200, forecast: [21]), "C2-C1")
  expect game.is_home(0) and game.water.depth(named("F2")) == 1
  expect game.outcome() == :flooded
}

test "water that's level with the doorstep leaves the house dry" {
  expect after_moves(tarn(195, mark: 200, forecast: [20]), "C2-C1").outcome() == :won
}

test "no move follows the last rain" {
  game = after_moves(tarn(0, forecast: [1]), "C2-C1")
  expect game.outcome() == :out_of_rain
  expect game.after(written_move("C1-C2")) is none
}

test "a block that's dropped in a lake pushes its water up" {
  game = after_moves(tarn(49, forecast: [1, 1]), "C2-B2")
  expect not game.water.is_wet(named("B2"))
  expect game.water.barrels() == 59 and game.water.surface[named("D2")] == 129
}

test "ash can't be dropped on a boat, a jetty or a house" {
  game = Game(Crater("Crowded", chart: "5 1a 5\n1A 3* 2V\n5 2 5", marks: [150], forecast: [1]))
  expect game.drops_from(named("B2")).map(name) == ["B3"]
}
