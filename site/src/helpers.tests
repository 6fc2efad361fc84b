import ./crater { written_move }
import ./craters { craters }
import ./game { Game }

// The game in a crater after some moves, such as "C4-D4 D4-D3".
pub fn played(crater: Int, moves: Str = "") -> Game {
  var game = Game(craters[crater])
  for move in moves.words() {
    game = game.after(written_move(move)) else panic("not allowed")
  }

  game
}
