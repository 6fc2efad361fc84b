import ./crater { Crater }
import ./helpers/games { played }

expect boat_report(played(0), 0) == "Aground · 97 cm too low"
expect boat_report(played(1), 0) == "Aground · jetty is dry"
expect boat_report(played(2), 1) == "Adrift · 21 cm too low"
expect boat_report(played(2, moves: "E4-E5"), 0) == "Cut off · jetty is dry"
expect boat_report(played(2, moves: "E4-E5"), 1) == "Home"
expect boat_report(played(3, moves: "D4-D3"), 1) == "At its jetty · 73 cm too high"

expect village_report(played(0)) == "Dry"
expect village_report(played(3, moves: "D4-D3 D3-D4")) == "Dry, 9 cm above the lake"
expect village_report(played(3, moves: "D4-D3 D3-D4 D4-E4")) == "Flooded"

test "a village between two lakes is measured against the higher" {
  chart = "5 5 5 5 5\n5 1 3V 2 5\n5 5 5 5 5"
  game = Game(Crater("Isthmus", chart: chart, lakes: [("B2", 48), ("D2", 59)]))
  expect village_report(game) == "Dry, 40 cm above the lake"
}
