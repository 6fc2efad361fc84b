// Made craters, for the tests.
import random
import ../crater { Crater }
import ../design { Design, blank, design_of }
import ../edits { Paint, painted, stroked, with_rains }
import ../fleet { Boat }
import ../grid { Direction, named, squares }

pub const ponds = design_of(
  Crater(
    "Ponds",
    chart: """
      5  5  5  5  5  5
      5  2  4* 1a 1A 2
      5  4* 5  3V 5  5
      """,
    marks: [200],
    lakes: [("B2", 200)],
    forecast: [5, 5, 5],
  )
)

// It fills the map, and has as much rain as there can be.
pub const basin = design_of(
  Crater(
    "Basin",
    chart: """
      9  9  9  9  9  9  9  9  9  9
      9  1a 1  1  1  1  1  1  1  9
      9  1  1  1  1  1  1  1  1  9
      9  1  1  1  1  1  1  1  1  9
      9  1  1  1  2* 1  1  1  1  9
      9  1  1  1  1  1  1  1  1  9
      9  1  1  1  1  1  1  1  1  9
      9  1  1  1  1  1  1  1  1  9
      9  1  1  1  1  1  1  1  1A 9
      9  9  9  9  9  9  9  9  9  9
      """,
    marks: [900],
    forecast: [100; 12],
  )
)

// Rough ground of any size, with a few more edits on it that may or may not be allowed.
pub fn random_design(seed: u64) -> Design {
  var rng = random.new(seed)
  (width, depth) = (2 + rng.below(9), 2 + rng.below(9))
  patch = squares.filter(it => 1 <= grid.column(it) <= width and 1 <= grid.row(it) <= depth)
  var design = blank
  for square in patch {
    design = stroked(design, [square], :rock(1 + rng.below(6))).design
  }

  var paints: List<Paint> = [:house, :outside, :rock(9), :water(rng.below(400)), :water(99_999)]
  paints.retain(_ => rng.below(3) == 0)
  boat = Boat.all[rng.below(3)]
  for paint in paints + [:boat(boat), :jetty(boat), :ash(1), :ash(1 + rng.below(3))] {
    design = stroked(design, [patch[rng.below(patch.size)]], paint).design
  }

  // A boat seldom shares a lake with its jetty by chance.
  if rng.below(2) == 0 {
    design = stroked(design, [named("B2"), named("C2")], :rock(1)).design
    design = stroked(design, [named("B2")], :boat(boat)).design
    design = stroked(design, [named("C2")], :jetty(boat)).design
  }

  rains = List.filled_by(1 + rng.below(4), _ => 1 + rng.below(100))
  design.facing = Direction.all[rng.below(4)]
  with_rains(design, rains) catch _ { panic("the rains are within the limits") }
}

// Paints some squares, such as "A1 B1".
pub fn with_paint(take design: Design, names: Str, paint: Paint) -> Design {
  for name in names.words() {
    design = painted(design, named(name), paint) catch _ { panic("the edit was refused") }
  }

  design
}
