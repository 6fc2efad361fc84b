import ./design { blank }
import ./grid { named }
import ./helpers/games { ledger, played_in }
import ./helpers/samples { ponds, with_paint }

test "Ponds can be built from nothing" {
  var design = with_paint(blank, "A1 B1 C1 D1 E1 F1 A2 A3 C3 E3 F3", :rock(5))
  for (names, paint) in [
    ("B2 F2", Paint.rock(2)),
    ("C2 B3 D3", :rock(3)),
    ("D2 E2", :rock(1)),
    ("C2 B3", :ash(1)),
    ("D2", :boat(:poppy)),
    ("E2", :jetty(:poppy)),
    ("D3", :house),
    ("B2", :water(200)),
  ] {
    design = with_paint(design, names, paint)
  }

  expect with_rains(design, [5, 5, 5]) == ponds
}

fn refusal_of(square: Str, paint: Paint) -> Text {
  _ = painted(ponds, named(square), paint) catch refusal { return reason(refusal) }
  ""
}

test refusal_of {
  "C2", :house           => "C2 has ash. A house, a boat or a jetty needs bare rock."
  "E2", :boat(:poppy)    => "E2 has Poppy’s jetty. Remove that first."
  "D2", :jetty(:heather) => "D2 has Poppy. Remove that first."
  "D3", :ash(1)          => "D3 has a house. Remove that first."
  "D3", :outside         => "D3 has a house. Remove that first."
  "G1", :ash(1)          => "G1 is outside the crater. Lay some rock there first."
  "G1", :house           => "G1 is outside the crater. Lay some rock there first."
  "G1", :water(1)        => "G1 is outside the crater. Lay some rock there first."
  "K1", :rock(1)         => "The map is 10 by 10."
  "A1", :rock(0)         => "A1 needs at least 1 m of rock, and 9 m at most in all."
  "A1", :rock(10)        => "A1 needs at least 1 m of rock, and 9 m at most in all."
  "C2", :rock(9)         => "C2 needs at least 1 m of rock, and 9 m at most in all."
  "C2", :rock(8)         => ""
  "A1", :ash(5)          => "A1 needs at least 1 m of rock, and 9 m at most in all."
  "A1", :ash(4)          => ""
  "B2", :water(100_000)  => "A square starts with 0 to 99,999 barrels."
  "B2", :water(-1)       => "A square starts with 0 to 99,999 barrels."
  "B2", :water(99_999)   => ""
  "D3", :house           => ""
  "D3", :ash(0)          => ""
}

test "marks and rains are refused just outside their limits" {
  expect with_mark(ponds, :poppy, each(119, 901)) fails Refusal.bad_mark
  for mark in [120, 900] {
    expect with_mark(ponds, :poppy, mark).jetty_of(:poppy)?.1 == mark
  }

  expect with_rains(ponds, [5, each(0, 101)]) fails Refusal.bad_rain
  expect with_rains(ponds, List.filled(each(0, 13), 5)) fails Refusal.bad_rain_count
  expect with_rains(ponds, [1]).forecast == [1] and with_rains(ponds, [100; 12]).forecast.size == 12
}

test "water that overflows before the first move never counts as fallen" {
  expect ledger(played_in(with_paint(ponds, "B2", :water(5000)))) == "400 = 400 + 0"
}

test "a boat or a jetty moves, a jetty keeps its mark, and houses add up" {
  var design = with_paint(with_mark(ponds, :poppy, 333), "F2 F1", :jetty(:poppy))
  design = with_paint(with_paint(design, "A1 A2", :boat(:poppy)), "B1", :house)
  crater = design.crater()
  expect crater.voyages.map(it => (name(it.start), name(it.jetty), it.mark)) == [("A2", "F1", 333)]
  expect crater.village.map(name) == ["B1", "D3"]
}

test "what has been taken away leaves no trace" {
  design = with_paint(with_paint(ponds, "G1", :rock(4)), "G1", :water(9))
  built = with_mark(with_paint(design, "G1", :jetty(:saffron)), :saffron, 777)
  expect with_paint(with_paint(built, "G1", :no_fixture), "G1", :outside) == ponds
}
