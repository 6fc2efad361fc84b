import ./camera { Angle }
import ./crater { Crater }
import ./craters { craters }
import ./game { Game }
import ./grid { named }
import ./scene { choosing }
import ./session { Session }

fn signs_for(session: Session, width: F64) -> List<Sign> {
  signs(choosing(session, none), Camera(session.game.land, Angle {}, width, width))
}

test "the signs give the marks, and the levels that a dam would leave on each side" {
  var session = Session(craters[2])
  expect signs_for(session, 800.0).map(sign => sign.text) == ["2.40", "2.00", "1.79"]
  session.lift(named("E4"))
  session.aim(named("E5"))
  session.drop()
  session.lift(named("E6"))
  session.aim(named("E5"))
  expect signs_for(session, 800.0).map(sign => sign.text) == ["2.40", "2.00", "2.00 → 2.37", "2.00"]
}

test "on a phone, no sign covers another" {
  var session = Session(craters[each(0..craters.size)])
  for move in copy session.game.crater.solution {
    session.lift(move.from)
    session.aim(move.to)
    shown = signs_for(session, 360.0)
    expect shown.all(sign => shown.count(other => other.overlaps(sign)) == 1)
    session.drop()
  }
}

test "a flag stays on the canvas, wherever its jetty is and however high its mark" {
  crater = Crater("Low", chart: "1 1 1 1 1 1 1 1 1a 1A", marks: [900], forecast: [1])
  camera = Camera(crater.land, Angle { turns: F64(each(0..4)), tilt: each(0.0, 1.0) }, 320.0, 320.0)
  flag = signs(Scene(Game(crater)), camera)[0]
  expect flag.width() / 2.0 <= flag.center.x <= 320.0 - flag.width() / 2.0
  expect flag.height() / 2.0 <= flag.center.y <= 320.0 - flag.height() / 2.0
}
