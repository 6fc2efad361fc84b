import ./game { Game }
import ./grid { squares }

test "every crater is won by its solution, and no sooner" {
  crater = craters[each(0..craters.size)]
  var game = Game(crater)
  for move in crater.solution {
    expect game.outcome() == :playing
    game = game.after(move) else panic("the solution has a move that isn't allowed")
  }

  expect game.outcome() == :won
}

test "houses, boats and jetties stand on rock, so they can't be undermined" {
  game = Game(craters[each(0..craters.size)])
  expect not squares.any(square => game.is_occupied(square) and game.land.ash[square] > 0)
}

test "there's always a move to make, until the game is over" (pick: u8, choices: [u8; 7]) {
  var game = Game(craters[Int(pick) % craters.size])
  for choice in choices {
    if game.outcome() != :playing { break }
    moves = game.allowed_moves()
    expect not moves.is_empty()
    game = game.after(moves[Int(choice) % moves.size]) else panic("not allowed")
  }

  expect game.outcome() != :playing
}
