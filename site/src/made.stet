// A crater that a player has made or been sent, along with how they've done in it.
import json { Json }
import unicode
import ./bookmark { Bookmark }
import ./crater { Crater }
import ./design { Design }
import ./edits { Refusal }
import ./game { Game, can_start }
import ./land { Move }

pub const longest_name = 40

pub type Name = Text where not it.is_blank() and it.char_count() <= longest_name

// `win` is the shortest that's known, and is empty until there's one. `best` is the fewest moves
// that this player has won in.
pub data Made {
  name: Name,
  design: Design,
  win: List<Move> = [],
  best: Size? = none,
  bookmark: Bookmark = Bookmark {},
}

Made is Json

pub fn Made.crater(self) -> Crater { @design.crater(name: @name, solution: @win) }

pub fn name_from(typed: Str) -> Name { Name.of(unicode.trim(typed)) else fail Refusal.bad_name }

// A copy has the original's par, and none of its scores or moves.
pub fn copy_of(name: Str, design: Design, win: [Move]) -> Made {
  var label = ""
  for character in "Copy of {name}".chars {
    if label.char_count() < longest_name { label.push_char(character) }
  }

  Made { name: Name(label.trim()), design, win }
}

pub fn is_won_in_par(crater: Crater) -> Bool {
  require can_start(crater)
  claim result == wins(Game(crater), crater.solution)

  var game = Game(crater)
  for at, move in crater.solution {
    invariant wins(game, crater.solution[at..]) == wins(Game(crater), crater.solution)

    game = game.after(move) else return false
  }

  game.outcome() == :won
}

// Each of the moves is allowed in its turn, and the game is won after the last.
pub spec fn wins(game: Game, moves: [Move]) -> Bool {
  first = moves.first() else return game.outcome() == :won
  game.after(first) is some(next) and wins(next, moves[1..])
}

// The moves are played through again, since another tab may have edited the crater meanwhile.
pub fn Made.record_win(edit self, moves: [Move]) {
  claim @name == old @name and @design == old @design and @bookmark == old @bookmark
  claim @win == old @win or (@win == moves and is_won_in_par(@crater()))
  claim (old @win).is_empty() or @win.size <= (old @win).size
  claim if is_won_in_par(Made { ..old self, win: moves }.crater()) {
    @win.size <= moves.size and @best == min(moves.size, old @best else moves.size)
  } else {
    self == old self
  }

  if not is_won_in_par(Made { ..self, win: moves }.crater()) { return }
  if @win.is_empty() or moves.size < @win.size { @win = moves }
  @best = min(moves.size, @best else moves.size)
}
