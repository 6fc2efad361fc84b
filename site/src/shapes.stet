// The shapes of the houses and the boats, beside the room that each takes when it's seen from
// above. `paint/props` draws the shapes, `room` keeps the signs out of the room, and shapes.tests
// checks that the two suit each other.
import ./camera { mix }

// A square patch of the map, whose middle is so far right of and below a spot. All are in squares.
pub data Patch { right: F64, down: F64, size: F64 }

pub fn Patch.toward(self, other: Patch, part: F64) -> Patch {
  Patch {
    right: mix(@right, other.right, part),
    down: mix(@down, other.down, part),
    size: mix(@size, other.size, part),
  }
}

// A square of the village has two houses. These are their walls.
pub const large_house = Patch { right: 0.2, down: -0.14, size: 0.38 }
pub const small_house = Patch { right: -0.2, down: 0.2, size: 0.28 }

// A roof is this many times as wide as its walls.
pub const roof_spread = 1.2

pub const room_for_houses = Patch { right: 0.03, down: 0.0, size: 0.8 }

// Where a boat's keel is, and the shadow around it. From above, it keeps to the right of its
// square's height, with its sail inside the square.
pub const mooring_from_above = Patch { right: 0.15, down: 0.33, size: 0.34 }
pub const mooring_when_tilted = Patch { right: -0.12, down: -0.1, size: 0.54 }

// The corners of a boat's parts, in hundredths of a square right of and below its keel.
pub const mast: List<(Int, Int)> = [(-1, -64), (2, -64), (2, -8), (-1, -8)]
pub const mainsail: List<(Int, Int)> = [(4, -62), (18, -40), (27, -15), (4, -15)]
pub const jib: List<(Int, Int)> = [(-3, -54), (-3, -15), (-23, -15)]
pub const hull: List<(Int, Int)> = [(-31, -11), (31, -11), (25, 0), (17, 7), (-16, 7), (-25, 0)]
pub const stripe: List<(Int, Int)> = [(-31, -11), (31, -11), (28, -5), (-28, -5)]

// How far a boat rocks each way when it's afloat, and lies over when it's aground, in radians.
pub const rocking = 0.06
pub const heel = -0.35

pub const room_for_a_boat = Patch { right: 0.14, down: 0.06, size: 0.7 }
