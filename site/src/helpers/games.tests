// Playing without the page.
import ../crater { written_move }
import ../craters { craters }
import ../design { Design }
import ../game { Game }
import ../grid { squares }
import ../land { Move }
import ../made { Made }
import ../shifts { Shift, shifted }

// The game in a crater after some moves, such as "C4-D4 D4-D3".
pub fn played(crater: Int, moves: Str = "") -> Game {
  var game = Game(craters[crater])
  for move in moves.words() {
    game = game.after(written_move(move)) else panic("not allowed")
  }

  game
}

pub fn moves(written: Str) -> List<Move> { written.words().list().map(written_move) }

pub fn game_in(design: Design, written: Str = "") -> Game {
  var game = Game(design.crater())
  for move in moves(written) { game = game.after(move) else panic("not allowed") }
  game
}

pub fn ledger(game: Game) -> Text { "{game.fallen} = {game.water.barrels()} + {game.lost}" }

// Plays the moves in the crater and in the shifted one, and compares every square after each.
pub fn expect_the_same_play(made: Made, shift: Shift, played: [Move]) {
  carried = shifted(Made { ..made, win: played }, shift)
  var game = Game(made.crater()), moved = Game(carried.crater())
  for turn in 0..=played.size {
    for square in squares {
      there = shift.carry(square)
      expect moved.water.surface[there] == game.water.surface[square]
      expect moved.water.spare[there] == game.water.spare[square]
    }

    expect (moved.fallen, moved.lost, moved.outcome()) == (game.fallen, game.lost, game.outcome())
    expect moved.boats == game.boats.map(boat => shift.carry(boat))
    if turn == played.size { break }
    game = game.after(played[turn]) else panic("not allowed")
    moved = moved.after(carried.win[turn]) else panic("not allowed")
  }
}
