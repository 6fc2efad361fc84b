// The column letters and row numbers, which run along the two far sides of the map.
import ./camera { Spot }
import ./grid { Square, column, letter, row, squares }
import ./land { Land }

pub data Tick { text: Text, spot: Spot }

// How far a tick stands from the map, in squares.
const gap = 0.4

// The ticks span the `frame`. Each is as high as the first square of its line in `land`, so that it
// lines up with that square's top when the map is tilted.
pub fn ticks(frame: Land, land: Land, turns: Int) -> List<Tick> {
  framed = squares.filter(square => frame.is_inside(square))
  if framed.is_empty() { return [] }
  (columns, rows) = (span(framed.map(column)), span(framed.map(row)))
  is_from_north = turns.floor_mod(4) is 0 | 3
  is_from_west = turns.floor_mod(4) is 0 | 1
  y = beyond(rows, is_from_north)
  x = beyond(columns, is_from_west)
  heads = smoothed(columns.map(at => first_height(land, is_from_north, it => column(it) == at)))
  ends = smoothed(rows.map(at => first_height(land, is_from_west, it => row(it) == at)))
  letters = List.filled_by(columns.size, at => Tick {
    text: letter(columns[at]),
    spot: Spot { x: F64(columns[at]) + 0.5, y, z: heads[at] },
  })

  numbers = List.filled_by(rows.size, at => Tick {
    text: "{rows[at]}",
    spot: Spot { x, y: F64(rows[at]) + 0.5, z: ends[at] },
  })

  letters + numbers
}

fn span(lines: [Int]) -> List<Int> {
  first = lines.min() else return []
  List.filled_by((lines.max() else first) - first + 1, at => first + at)
}

fn beyond(lines: [Int], is_before: Bool) -> F64 {
  if is_before { F64(lines[0]) - gap } else { F64(lines[lines.size - 1] + 1) + gap }
}

fn first_height(land: Land, is_forward: Bool, is_in_line: pure fn(Square) -> Bool) -> Int {
  line = squares.filter(square => is_in_line(square) and land.is_inside(square))
  first = (if is_forward { line.first() } else { line.last() }) else return 0
  land.height(first)
}

// A ruler climbs a cliff a block at a time, or two of its ticks could meet on the screen.
fn smoothed(heights: [Int]) -> List<F64> {
  List.filled_by(heights.size, at => {
    var highest = 0
    for other, height in heights { highest = max(highest, height - (at - other).abs()) }
    F64(highest)
  })
}
