import ./craters { craters }
import ./design { blank, design_of }
import ./helpers/games { moves }
import ./helpers/samples { ponds, with_paint }

test "par is the shortest win so far" {
  var made = Made { name: "Ponds", design: ponds }
  expect not made.crater().has_par()
  made.record_win(moves("C2-C1 B3-B2"))
  expect made.crater().par() == 2 and made.best == 2
  made.record_win(moves("C2-B2"))
  made.record_win(moves("C2-C1 B3-B2"))
  expect made.win == moves("C2-B2") and made.best == 1
}

test "moves that don't win set no par and no score" {
  var made = Made { name: "Ponds", design: ponds }
  made.record_win(moves(each("", "C2-C1", "C2-D2", "C2-B2 B3-A3")))
  expect made == Made { name: "Ponds", design: ponds }
}

test "a copy starts with the original's par, and a name that fits" {
  caldera = craters[9]
  made = copy_of(caldera.name, design_of(caldera), caldera.solution)
  expect made.name == "Copy of The Caldera" and made.crater().par() == 5 and made.best is none
  expect copy_of("é".repeat(40), ponds, []).name == "Copy of {"é".repeat(32)}"
}

test "a name has 1 to 40 characters, however many bytes they take" {
  expect name_from(each("", "  ", "\u{a0}", "x".repeat(41))) fails Refusal.bad_name
  expect name_from(" x ") == "x" and name_from("🌋".repeat(40)).size == 160
}

test "a crater that was saved before craters could be rotated still opens" {
  outside = `{"rock":0,"ash":0,"barrels":0}`
  plots = List.filled(13, Text(outside))
    + [
      `{"rock":3,"ash":1,"barrels":200}`,
      `{"rock":1,"ash":0,"barrels":0,"fixture":{"boat":"poppy"}}`,
    ]
    + List.filled(129, Text(outside))
  saved = `{"name":"Old","design":{"plots":[PLOTS],"forecast":[10]},"win":[{"from":13,"to":14}],"best":2,"bookmark":{"moves":[],"made":0}}`
  var design = with_paint(with_paint(blank, "A1", :rock(3)), "B1", :rock(1))
  design = with_paint(with_paint(design, "A1", :ash(1)), "A1", :water(200))
  design = with_paint(design, "B1", :boat(:poppy))
  expect json.try_decode<Made>(saved.replace("PLOTS", plots.join(",")))
    == Made { name: "Old", design, win: moves("A1-B1"), best: 2 }
}
