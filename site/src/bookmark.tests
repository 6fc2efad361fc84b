import ./craters { craters }
import ./helpers/games { make_move, moves, played }

test "a bookmark brings back the very session, with its Undo and Redo" (
  pick: u8,
  choices: [u8; 7],
  undos: u8,
) {
  crater = craters[Int(pick) % craters.size]
  var session = Session(crater)
  for choice in choices {
    moves = session.game.allowed_moves()
    if moves.is_empty() { break }
    move = moves[Int(choice) % moves.size]
    make_move(edit session, move)
  }

  for _ in 0..=Int(undos) % 7 { session.undo() }
  expect bookmark_of(session).open(crater) == session
}

test "a bookmark that doesn't fit its crater is followed as far as it can be" {
  session = Bookmark { moves: moves("E6-E7 A3-A4 E7-D7"), played: 9 }.open(craters[1])
  expect session.game == played(1, moves: "E6-E7") and not session.can_redo()
}
