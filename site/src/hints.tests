import test_tabs { css }
import ./crater { written_move }
import ./craters { craters }
import ./helpers/games { played, played_in }
import ./helpers/player { make_moves, open_game, status, visit }
import ./helpers/samples { basin, ponds }

expect hint(played(1, moves: "E6-E7")) == :make(written_move("E7-D7"))
expect hint(played(1, moves: "E6-D6")) == :make(written_move("D6-D7"))
expect hint(played(9, moves: "G8-G9 G3-G2 G2-G1")) == :undo(2)

// With no par, only a move that wins at once is offered.
expect hint(played_in(ponds)) == :make(written_move("C2-B2"))
expect hint(played_in(basin)) == :unknown and hint(played_in(basin, moves: "E5-F5")) == :unknown

test "the hints lead to a win from wherever the player has got to" (
  pick: u8,
  choices: [u8; 6],
  count: u8,
) {
  var games: List<Game> = [Game(craters[Int(pick) % craters.size])]
  for choice in choices[..Int(count) % 7] {
    game = games[games.size - 1]
    moves = game.allowed_moves()
    next = game.after(moves[Int(choice) % moves.size]) else panic("not allowed")
    if next.outcome() != :playing { break }
    games.push(next)
  }

  // One hint to go back has to be enough.
  if hint(games[games.size - 1]) is :undo(moves) {
    expect 1 <= moves < games.size
    games.truncate(games.size - moves)
  }

  var game = games[games.size - 1]
  while game.outcome() == :playing {
    :make(move) = hint(game) else panic("a hint led astray")
    game = game.after(move) else panic("a hint's move isn't allowed")
  }

  expect game.outcome() == :won
}

test "the hints lead through every crater" with test_tabs {
  set_time_limit(120s)
  tab = open_game()
  tab.set_reduced_motion(true)
  for number, crater in craters {
    if number > 0 { tab.click("Next crater") }
    for _ in 0..crater.par() {
      tab.click("Hint")
      tab.click("Let it rain")
    }

    expect tab.texts(css(".report")).all(report => report == "Home")
  }

  expect tab.is_visible("Every crater is solved")
}

test "a hint that's off the known way says how far to go back, until that's done" with test_tabs {
  tab = open_game()
  visit(tab, 1)
  make_moves(tab, 1, "E6-F6")
  tab.click("Hint")
  expect status(tab) == "The hints follow another way. Undo 1 move to pick it up."
  tab.click("Undo")
  expect status(tab) == "Lift one of the pale blocks of ash."
}
