// Playing without the page.
import ../crater { written_move }
import ../craters { craters }
import ../design { Design }
import ../game { Game }
import ../grid { squares }
import ../land { Move }
import ../made { Made }
import ../session { Session }
import ../shifts { Shift, shifted }
import ./model { Model, slowly_settled }

// Reads some moves, such as "C4-D4 D4-D3".
pub fn moves(written: Str) -> List<Move> { written.words().list().map(written_move) }

pub fn after_moves(take game: Game, written: Str) -> Game {
  for move in moves(written) { game = game.after(move) else panic("not allowed") }
  game
}

// The game in one of the ten, after those moves.
pub fn played(crater: Int, moves: Str = "") -> Game { after_moves(Game(craters[crater]), moves) }

// The same for a made crater.
pub fn played_in(design: Design, moves: Str = "") -> Game {
  after_moves(Game(design.crater()), moves)
}

// Lifts the move's block, and holds it over its square.
pub fn preview_move(edit session: Session, move: Move) {
  session.lift(move.from)
  session.aim(move.to)
}

pub fn make_move(edit session: Session, move: Move) {
  preview_move(edit session, move)
  session.drop()
}

// One of the ten, while the last of these moves is being previewed.
pub fn previewing(crater: Int, written: Str) -> Session {
  var session = Session(craters[crater])
  for move in moves(written) {
    session.drop()
    preview_move(edit session, move)
  }

  session
}

// What the slow model says that a move and its rain leave. The rain and the rotations are the
// caller's to give, so that a test can take them from somewhere other than the game.
pub fn modeled_turn(before: Game, move: Move, rain: Int, rotations: Int = 0) -> Model {
  var ground = before.water.ground.map(level => Int(level))
  ground[move.from] -= 100
  ground[move.to] += 100
  poured = squares.map(square => {
    before.water.depth(square)
      + before.water.spare[square]
      + if ground[square] > 0 { rain } else { 0 }
  })

  slowly_settled(ground, poured, rotations: rotations)
}

pub fn ledger(game: Game) -> Text { "{game.fallen} = {game.water.barrels()} + {game.lost}" }

// Plays the moves in the crater and in the shifted one, and compares every square after each.
pub fn expect_the_same_play(made: Made, shift: Shift, played: [Move]) {
  carried = shifted(Made { ..made, win: played }, shift)
  var game = Game(made.crater()), moved = Game(carried.crater())
  for turn in 0..=played.size {
    for square in squares {
      there = shift.carry(square)
      expect moved.water.surface[there] == game.water.surface[square]
      expect moved.water.spare[there] == game.water.spare[square]
    }

    expect (moved.fallen, moved.lost, moved.outcome()) == (game.fallen, game.lost, game.outcome())
    expect moved.boats == game.boats.map(boat => shift.carry(boat))
    if turn == played.size { break }
    game = game.after(played[turn]) else panic("not allowed")
    moved = moved.after(carried.win[turn]) else panic("not allowed")
  }
}
