// When a boat floats, where it can sail, and when a shore stands at its mark.
import ./grid { Square, squares_where }
import ./reach { spread }
import ./water { Water }

// The centimeters of water that a boat needs under it.
pub const draft = 20

// How many centimeters a lake may be above or below its mark.
pub const leeway = 5

pub fn is_afloat(water: Water, square: Square) -> Bool { water.depth(square) >= draft }

// The shortest way that's deep enough from end to end.
pub fn channel(water: Water, from: Square, to: Square) -> List<Square>? {
  if not is_afloat(water, to) { return none }
  spread([to], squares_where(square => is_afloat(water, square))).way_back(from)
}

pub fn is_on_mark(level: Int, mark: Int) -> Bool { mark - leeway <= level <= mark + leeway }
