// When a boat floats, where it can sail, and when a shore stands at its mark.
import ./grid { Square, is_way, squares_where }
import ./reach { way_between }
import ./water { Water }

// The centimeters of water that a boat needs under it.
pub const draft = 20

// How many centimeters a lake may be above or below its mark.
pub const leeway = 5

pub fn is_afloat(water: Water, square: Square) -> Bool { water.depth(square) >= draft }

// The shortest way that's deep enough from end to end.
pub fn channel(water: Water, from: Square, to: Square) -> List<Square>? {
  claim (result is not none) == can_sail(water, from, to)
  claim if result is some(way) { is_channel(water, way, from, to) }

  way_between(from, to, squares_where(square => is_afloat(water, square)))
}

// There's a way with 20 cm of water over every square, including both of its ends.
pub spec fn can_sail(water: Water, from: Square, to: Square) -> Bool {
  any way: List<Square> { is_channel(water, way, from, to) }
}

pub spec fn is_channel(water: Water, way: [Square], from: Square, to: Square) -> Bool {
  is_way(way)
    and way[0] == from
    and way[way.size - 1] == to
    and every square in way { water.surface[square] - water.ground[square] >= 20 }
}

pub fn is_on_mark(level: Int, mark: Int) -> Bool { mark - leeway <= level <= mark + leeway }
