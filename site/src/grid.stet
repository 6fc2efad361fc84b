// The squares of the map, and which of them touch.

// A crater is at most ten squares across, and has a margin of open air on every side.
pub const side = 12
pub const area = side * side

// Squares are numbered in reading order, from the northwest corner.
pub type Square = Int where 0 <= it < area

pub const squares: List<Square> = List.filled_by(area, index => Square(index))

pub table Direction | columns: Int | rows: Int {
  north             | 0            | -1
  east              | 1            | 0
  south             | 0            | 1
  west              | -1           | 0
}

pub fn Direction.turned(self, quarters: Int) -> Direction {
  Direction.all[(Int(self) + quarters).floor_mod(4)]
}

pub fn column(square: Square) -> Int { square % side }

pub fn row(square: Square) -> Int { square / side }

// Whether the square is one of the ten by ten, and not in the margin.
pub fn is_on_map(square: Square) -> Bool {
  0 < column(square) < side - 1 and 0 < row(square) < side - 1
}

pub fn square_at(x: Int, y: Int) -> Square? {
  if 0 <= x < side and 0 <= y < side { Square(y * side + x) } else { none }
}

pub fn step(square: Square, direction: Direction) -> Square? {
  square_at(column(square) + direction.columns, row(square) + direction.rows)
}

// Squares that meet only at a corner aren't adjacent, for ash, water or boats.
pub fn are_adjacent(a: Square, b: Square) -> Bool {
  // Nearly every other claim rests on this, so it's said again by the squares' numbers.
  claim result == ((a - b).abs() == side or ((a - b).abs() == 1 and max(a, b) % side != 0))

  (column(a) - column(b)).abs() + (row(a) - row(b)).abs() == 1
}

// Each square of a way is next to the one before it.
pub spec fn is_way(way: [Square]) -> Bool {
  way.size > 0 and every at in 1..way.size { are_adjacent(way[at - 1], way[at]) }
}

// The order is clockwise from `facing`, and it settles ties in the water's course.
pub fn neighbors(square: Square, facing: Direction = :north) -> List<Square> {
  claim every other in result { are_adjacent(square, other) }
  claim every other: Square {
    if are_adjacent(square, other) { result.has(other) }
  }

  var found = List<Square>()
  for quarters in 0..4 {
    if step(square, facing.turned(quarters)) is some(next) { found.push(next) }
  }

  found
}

// The square's place in reading order, on a page whose top is toward `facing`.
pub fn reading_place(square: Square, facing: Direction) -> Square {
  last = side - 1
  match facing {
    :north => square
    :east => (last - column(square)) * side + row(square)
    :south => area - 1 - square
    :west => column(square) * side + last - row(square)
  }
}

// A name such as "C4". The first square inside the margin is A1.
pub fn name(square: Square) -> Text { "{letter(column(square))}{row(square)}" }

pub fn letter(of_column: Int) -> Text { "{Char(u8(64 + of_column))}" }

// This is for names that are written in the source, so a wrong one is a bug.
pub fn named(wanted: Str) -> Square {
  squares.first_where(square => name(square) == wanted) else panic("no square has that name")
}

pub fn squares_where(is_wanted: pure fn(Square) -> Bool) -> [Bool; area] {
  claim every square: Square { result[square] == is_wanted(square) }

  var chosen = [false; area]
  for square in 0..area { chosen[square] = is_wanted(square) }
  chosen
}
