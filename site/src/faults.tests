import ./craters { craters }
import ./design { blank, design_of }
import ./samples { basin, ponds, with_paint }

fn reasons(design: Design) -> List<Text> { faults_of(design).map(fault => fault.reason()) }

expect faults_of(ponds) == [] and faults_of(basin) == []
expect craters.all(crater => faults_of(design_of(crater)) == [])
expect faults_of(blank) == [:no_boat, :no_first_move]

test "a wet house and a missing jetty are both listed, and nothing else is" {
  design = with_paint(with_paint(ponds, "B2", :house), "E2", :no_fixture)
  expect reasons(design) == ["Poppy, at D2, has no jetty.", "The village starts under water at B2."]
}

test "a jetty with no boat is named" {
  expect reasons(with_paint(ponds, "D2", :no_fixture))
    == ["There’s no boat.", "Poppy’s jetty, at E2, has no boat."]
  expect reasons(with_paint(ponds, "A1", :jetty(:heather)))
    == ["Heather’s jetty, at A1, has no boat."]
}

test "a corner leads neither out of a hole nor to another piece" {
  expect reasons(with_paint(ponds, "C2", :outside)) == ["There’s a hole at C2."]
  expect reasons(with_paint(ponds, "B1 C2", :outside)) == ["There’s a hole at C2."]
  expect reasons(with_paint(ponds, "C1 C2", :outside)) == []
  expect reasons(with_paint(ponds, "G4", :rock(1)))
    == ["The crater is in several pieces. No ground leads to G4."]
  expect reasons(with_paint(ponds, "G3 G4", :rock(1))) == []
}

test "a notch in the map's edge isn't a hole" {
  expect reasons(with_paint(basin, "J5 I5", :outside)) == []
  expect reasons(with_paint(basin, "C3 D3 G3 G4 G5", :outside))
    == ["There’s a hole at C3, D3, G3 and 2 more."]
}

test "there's no first move if there's no ash, or if it's hemmed in" {
  expect faults_of(with_paint(ponds, "C2 B3", :ash(0))) == [:no_first_move]
  walled = with_paint(with_paint(ponds, "C2", :ash(0)), "A3 C3", :rock(9))
  expect faults_of(walled) == []
  expect faults_of(with_paint(walled, "B2", :jetty(:poppy))) == [:no_first_move]
}

test "a stream through a house doesn't stop a crater from being played" {
  expect faults_of(with_paint(with_paint(ponds, "C2", :ash(0)), "C2", :house)) == []
}
