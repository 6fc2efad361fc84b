// A crater that a player has made or been sent, along with how they've done in it.
import json { Json }
import unicode
import ./bookmark { Bookmark }
import ./crater { Crater }
import ./design { Design }
import ./edits { Refusal }
import ./game { Game }
import ./land { Move }

pub const longest_name = 40

pub type Name = Text where not it.is_blank() and it.char_count() <= longest_name

// `win` is the shortest that's known, and is empty until there's one. `best` is the fewest moves
// that this player has won in.
pub data Made {
  name: Name,
  design: Design,
  win: List<Move> = [],
  best: Size? = none,
  bookmark: Bookmark = Bookmark {},
}

Made is Json

pub fn Made.crater(self) -> Crater { @design.crater(name: @name, solution: @win) }

pub fn name_from(typed: Str) -> Name { Name.of(unicode.trim(typed)) else fail Refusal.bad_name }

// A copy has the original's par, and none of its scores or moves.
pub fn copy_of(name: Str, design: Design, win: [Move]) -> Made {
  var label = ""
  for character in "Copy of {name}".chars {
    if label.char_count() < longest_name { label.push_char(character) }
  }

  Made { name: Name(label.trim()), design, win }
}

// Whether the crater's solution is a run of allowed moves that ends in a win.
pub fn is_won_in_par(crater: Crater) -> Bool {
  var game = Game(crater)
  for move in crater.solution { game = game.after(move) else return false }
  game.outcome() == :won
}

// The moves are played through again, since another tab may have edited the crater meanwhile.
pub fn Made.record_win(edit self, moves: [Move]) {
  if not is_won_in_par(Made { ..self, win: moves }.crater()) { return }
  if @win.is_empty() or moves.size < @win.size { @win = moves }
  @best = min(moves.size, @best else moves.size)
}
