// Made craters, for the tests.
import ./crater { Crater, written_move }
import ./design { Design, design_of }
import ./edits { Paint, painted }
import ./game { Game }
import ./grid { named }
import ./land { Move }

pub const ponds = design_of(
  Crater(
    "Ponds",
    chart: """
      5  5  5  5  5  5
      5  2  4* 1a 1A 2
      5  4* 5  3V 5  5
      """,
    marks: [200],
    lakes: [("B2", 200)],
    forecast: [5, 5, 5],
  )
)

// It fills the map, and has as much rain as there can be.
pub const basin = design_of(
  Crater(
    "Basin",
    chart: """
      9  9  9  9  9  9  9  9  9  9
      9  1a 1  1  1  1  1  1  1  9
      9  1  1  1  1  1  1  1  1  9
      9  1  1  1  1  1  1  1  1  9
      9  1  1  1  2* 1  1  1  1  9
      9  1  1  1  1  1  1  1  1  9
      9  1  1  1  1  1  1  1  1  9
      9  1  1  1  1  1  1  1  1  9
      9  1  1  1  1  1  1  1  1A 9
      9  9  9  9  9  9  9  9  9  9
      """,
    marks: [900],
    forecast: [100; 12],
  )
)

// Paints some squares, such as "A1 B1".
pub fn with_paint(take design: Design, names: Str, paint: Paint) -> Design {
  for name in names.words() {
    design = painted(design, named(name), paint) catch _ { panic("the edit was refused") }
  }

  design
}

pub fn moves(written: Str) -> List<Move> { written.words().list().map(written_move) }

pub fn game_in(design: Design, written: Str = "") -> Game {
  var game = Game(design.crater())
  for move in moves(written) { game = game.after(move) else panic("not allowed") }
  game
}

pub fn ledger(game: Game) -> Text { "{game.fallen} = {game.water.barrels()} + {game.lost}" }
