import random
import ./craters { craters }
import ./design { blank, design_of }
import ./edits { stroked }
import ./helpers/samples { basin, ponds, with_paint }

fn reasons(design: Design) -> List<Text> { faults_of(design).map(fault => fault.reason()) }

expect faults_of(ponds) == [] and faults_of(basin) == []
expect craters.all(crater => faults_of(design_of(crater)) == [])
expect faults_of(blank) == [:no_boat, :no_first_move]

test "a wet house and a missing jetty are both listed, and nothing else is" {
  design = with_paint(with_paint(ponds, "B2", :house), "E2", :no_fixture)
  expect reasons(design) == ["Poppy, at D2, has no jetty.", "The village starts under water at B2."]
}

test "a jetty with no boat is named" {
  expect reasons(with_paint(ponds, "D2", :no_fixture))
    == ["There’s no boat.", "Poppy’s jetty, at E2, has no boat."]
  expect reasons(with_paint(ponds, "A1", :jetty(:heather)))
    == ["Heather’s jetty, at A1, has no boat."]
}

test "a corner leads neither out of a hole nor to another piece" {
  expect reasons(with_paint(ponds, "C2", :outside)) == ["There’s a hole at C2."]
  expect reasons(with_paint(ponds, "B1 C2", :outside)) == ["There’s a hole at C2."]
  expect reasons(with_paint(ponds, "C1 C2", :outside)) == []
  expect reasons(with_paint(ponds, "G4", :rock(1)))
    == ["The crater is in several pieces. No ground leads to G4."]
  expect reasons(with_paint(ponds, "G3 G4", :rock(1))) == []
}

test "a notch in the map's edge isn't a hole" {
  expect reasons(with_paint(basin, "J5 I5", :outside)) == []
  expect reasons(with_paint(basin, "C3 D3 G3 G4 G5", :outside))
    == ["There’s a hole at C3, D3, G3 and 2 more."]
}

test "there's no first move if there's no ash, or if it's hemmed in" {
  expect faults_of(with_paint(ponds, "C2 B3", :ash(0))) == [:no_first_move]
  walled = with_paint(with_paint(ponds, "C2", :ash(0)), "A3 C3", :rock(9))
  expect faults_of(walled) == []
  expect faults_of(with_paint(walled, "B2", :jetty(:poppy))) == [:no_first_move]
}

test "a stream through a house doesn't stop a crater from being played" {
  expect faults_of(with_paint(with_paint(ponds, "C2", :ash(0)), "C2", :house)) == []
}

// Gives each square the lowest number in its region, by passing numbers across sides until none
// changes. It shares nothing with the game's search.
fn regions(is_inside: [Bool]) -> List<Int> {
  var numbers = List.filled_by(144, at => at), before = List<Int>()
  while numbers != before {
    before = numbers
    for at in 0..144 {
      for next in [at + 12, if at % 12 < 11 { at + 1 } else { at }] {
        if next >= 144 or is_inside[next] != is_inside[at] { continue }
        numbers[at] = min(numbers[at], numbers[next])
        numbers[next] = numbers[at]
      }
    }
  }

  numbers
}

test "holes and pieces are just what a slow model finds" (seed: u64) {
  var rng = random.new(seed)
  gaps = 1 + rng.below(50)
  is_inside = squares.map(square => grid.is_on_map(square) and rng.below(100) >= gaps)
  design = stroked(blank, squares.filter(square => is_inside[square]), :rock(1)).design
  numbers = regions(is_inside)
  pieces = Set.of(squares.filter(square => is_inside[square]).map(square => numbers[square]))
  holes = squares.filter(square => not is_inside[square] and numbers[square] != 0)
  found = faults_of(design)
  expect found.any(fault => fault is :pieces(_)) == (pieces.size > 1)
  expect found.filter(fault => fault is :holes(_))
    == if holes.is_empty() { [] } else { [:holes(holes)] }
}
