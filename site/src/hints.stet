// Suggests a move, from the crater's known solution or by looking one move ahead.
import ./game { Game }
import ./land { Move }

// `unknown` is for a made crater that hasn't been won yet.
pub type Hint = make(Move) | undo(moves: Int) | unknown

pub fn hint(game: Game) -> Hint {
  solution = game.crater.solution
  var agreed = 0
  while agreed < game.moves.size and solution.get(agreed) == game.moves[agreed] { agreed += 1 }
  if agreed == game.moves.size and solution.get(agreed) is some(next) { return :make(next) }

  winner = game.allowed_moves().first_where(move => game.after(move)?.outcome() == :won)
  if winner is some(move) { return :make(move) }
  if game.crater.has_par() { :undo(game.moves.size - agreed) } else { :unknown }
}
