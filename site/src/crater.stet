// A puzzle, as it stands before the first move.
import ./chart { Chart }
import ./fleet { Boat }
import ./grid { Direction, Square, named }
import ./land { Land, Move }
import ./water { Level }

pub const max_rain = 100

// Centimeters of rain, which is also the barrels that fall on each square.
pub type Rain = Int where 1 <= it <= max_rain

// A boat, the jetty that it has to reach, and the level that's marked there.
pub data Voyage { boat: Boat, start: Square, jetty: Square, mark: Level }

pub data Crater {
  name: Text,
  story: Text,
  land: Land,
  village: List<Square>,
  voyages: List<Voyage>,
  // The water that's there from the start, as barrels to pour on a square.
  lakes: List<(Square, Size)>,
  forecast: List<Rain>,
  // The way that its water goes first in a tie. It's north unless the crater has been rotated.
  facing: Direction,
  // One way to win, which gives the hints and sets the par. A made crater may have none yet.
  solution: List<Move>,
}

// On the chart, "V" marks the village, "a" to "c" the boats, and "A" to "C" their jetties.
pub fn Crater.new(
  name: Str,
  story: Str = "",
  chart: Str = "",
  marks: [Level] = [],
  lakes: [(Str, Size)] = [],
  forecast: [Rain] = [],
  solution: Str = "",
) -> Crater {
  drawn = Chart(chart)
  Crater {
    name,
    story,
    land: drawn.land(),
    village: drawn.marked('V'),
    voyages: List.filled_by(marks.size, index => Voyage {
      boat: Boat.all[index],
      start: drawn.marked("abc"[index])[0],
      jetty: drawn.marked("ABC"[index])[0],
      mark: marks[index],
    }),
    lakes: lakes.map(((square, barrels)) => (named(square), barrels)),
    forecast,
    facing: :north,
    solution: solution.words().list().map(written_move),
  }
}

// Reads a move such as "C4-C5".
pub fn written_move(word: Str) -> Move {
  (from, some(to)) = word.cut('-') else panic("a move has no dash")
  Move { from: named(from), to: named(to) }
}

pub fn Crater.has_par(self) -> Bool { not @solution.is_empty() }

pub fn Crater.par(self) -> Int { @solution.size }
