import ./craters { craters }
import ./grid { name, named }

fn aiming(from: Str, to: Str) -> Session {
  var session = Session(craters[1])
  session.lift(named(from))
  session.aim(named(to))
  session
}

test "rock stays where it is" {
  session = aiming("A3", "A4")
  expect session.held is none and session.preview is none
}

test "aiming too far clears the preview, and then nothing drops" {
  var session = aiming("E6", "E7")
  expect session.drops().map(name) == ["E5", "F6", "E7", "D6"]
  session.aim(named("D7"))
  session.drop()
  expect session.game.moves.is_empty() and session.held == named("E6")
}

test "undo and redo bring back every barrel, and empty the hand" {
  var session = aiming("E6", "E7")
  start = session.game
  session.drop()
  moved = session.game
  expect moved != start

  session.lift(named("E7"))
  session.aim(named("D7"))
  session.undo()
  expect session.game == start and session.held is none and not session.can_undo()
  session.redo()
  expect session.game == moved and not session.can_redo()
}
