import ./camera { Angle }
import ./craters { craters }
import ./grid { named }
import ./scene { choosing }
import ./session { Session }

fn signs_for(session: Session, width: F64) -> List<Sign> {
  signs(choosing(session, none), Camera(session.game.land, Angle {}, width, width))
}

test "the signs give the marks, and the levels that a dam would leave on each side" {
  var session = Session(craters[2])
  expect signs_for(session, 800.0).map(sign => sign.text) == ["2.40", "2.00", "1.79"]
  session.lift(named("E4"))
  session.aim(named("E5"))
  session.drop()
  session.lift(named("E6"))
  session.aim(named("E5"))
  expect signs_for(session, 800.0).map(sign => sign.text) == ["2.40", "2.00", "2.00 → 2.37", "2.00"]
}

test "on a phone, no sign covers another" {
  var session = Session(craters[each(0..craters.size)])
  for move in copy session.game.crater.solution {
    session.lift(move.from)
    session.aim(move.to)
    shown = signs_for(session, 360.0)
    expect shown.all(sign => shown.count(other => other.overlaps(sign)) == 1)
    session.drop()
  }
}
