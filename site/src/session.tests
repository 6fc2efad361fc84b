import ./crater { written_move }
import ./craters { craters }
import ./grid { name, named, neighbors }
import ./helpers/games { make_move, preview_move, previewing }

test "rock stays where it is" {
  session = previewing(1, "A3-A4")
  expect session.held is none and session.preview is none
}

test "aiming too far clears the preview, and then nothing drops" {
  var session = previewing(1, "E6-E7")
  expect session.drops().map(name) == ["E5", "F6", "E7", "D6"]
  session.aim(named("D7"))
  session.drop()
  expect session.game.moves.is_empty() and session.held == named("E6")
}

test "undo and redo bring back every barrel, and empty the hand" {
  var session = previewing(1, "E6-E7")
  start = session.game
  session.drop()
  moved = session.game
  expect moved != start

  preview_move(edit session, written_move("E7-D7"))
  session.undo()
  expect session.game == start and session.held is none and not session.can_undo()
  session.redo()
  expect session.game == moved and not session.can_redo()
}

type Deed = move(choice: u8) | lift(choice: u8) | aim(side: u8) | drop | put_back | undo | redo
type Deeds = List<Deed> where it.size <= 24

test "undo and redo walk along a plain list of the games so far" (pick: u8, deeds: Deeds) {
  var session = Session(craters[Int(pick) % craters.size])
  var games: List<Game> = [session.game], at = 0
  for deed in deeds {
    moves = games[at].allowed_moves()
    match deed {
      :move(choice) | :lift(choice) => if not moves.is_empty() {
        move = moves[Int(choice) % moves.size]
        session.lift(move.from)
        if deed is :move(_) { session.aim(move.to) }
      }
      :aim(side) => session.aim(session.held.map(from => neighbors(from)[Int(side) % 4]))
      :put_back => session.put_back()
      :undo => {
        session.undo()
        at = max(at - 1, 0)
      }
      :redo => {
        session.redo()
        at = min(at + 1, games.size - 1)
      }
      :drop => {}
    }

    if deed is :move(_) | :drop {
      if session.preview is some(preview) {
        next = games[at].after(preview.move) else panic("not allowed")
        at += 1
        games.truncate(at)
        games.push(next)
      }

      session.drop()
    }

    expect session.game == games[at]
    expect (session.can_undo(), session.can_redo()) == (at > 0, at < games.size - 1)
  }
}

test "the longest solution can be undone to its start, and redone to its end" {
  var session = Session(craters[9]), games = List<Game>()
  for move in craters[9].solution {
    games.push(session.game)
    make_move(edit session, move)
  }

  end = session.game
  for game in reverse games {
    session.undo()
    expect session.game == game
  }

  for game in games {
    expect session.game == game
    session.redo()
  }

  expect session.game == end and end.outcome() == :won
}
