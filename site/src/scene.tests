import ./craters { craters }
import ./grid { name, named }
import ./helpers { played }

test "the streams run through the notch, and out over the rim" {
  shown = Scene(played(0, moves: "C4-D4")).streams.filter(stream => stream.barrels > 20)
  ways = shown.map(stream => "{name(stream.from)}-{name(stream.to)}")
  expect ways.sorted() == ["C3-C4", "C4-C5", "D6-D7", "D7-D8"]
}

test "nothing runs before the first rain" { expect Scene(played(0)).streams.is_empty() }

test "a preview shows the streams that the move then makes" {
  var session = Session(craters[0])
  session.lift(named("C4"))
  session.aim(named("D4"))
  expect choosing(session, none).streams == Scene(played(0, moves: "C4-D4")).streams
}
