import ./crater { Crater }
import ./game { Game }
import ./grid { name, named }

// Two pools, with a bar between them that's under this much water.
fn over_a_bar(depth: Size) -> Water {
  chart = "5 5 5 5 5\n5 1 2 1 5\n5 5 5 5 5"
  Game(Crater("Bar", chart: chart, lakes: [("B2", 197 + 3 * depth)])).water
}

test "a shallow bar stops a boat, though both of its ends are deep" {
  expect over_a_bar(19).depth(named("C2")) == 19
  expect channel(over_a_bar(19), named("B2"), named("D2")) is none
  way = channel(over_a_bar(20), named("B2"), named("D2")) else panic("there's no way")
  expect way.map(name) == ["B2", "C2", "D2"]
}
