// A breadth-first search, which finds flats, lakes and the ways across them.
import ./grid { Direction, Square, are_adjacent, area, is_way, neighbors }

pub data Step { from: Square, to: Square }

// Each square that was reached has a step that leads back toward the nearest start. Both lists have
// the nearest squares first.
pub data Reach { has: [Bool; area], squares: List<Square>, steps: List<Step> }

// Finds all that can be reached from the starts by walking over open squares.
pub fn spread(starts: [Square], is_open: [Bool; area], facing: Direction = :north) -> Reach {
  claim terminates
  claim every start in starts { result.has[start] }
  claim is_sound(result, starts, is_open) and is_rooted(result, starts)
  claim if starts.size == 1 { result.has.count(has => has) == result.squares.size }
  claim every square in result.squares { is_explored(result.has, square, is_open) }

  var reach = Reach { has: [false; area], squares: [], steps: [] }
  for at, start in starts {
    invariant reach.squares == starts[..at]

    reach.add(start)
  }

  var explored: Size = 0
  while explored < reach.squares.size {
    invariant explored <= reach.squares.size and is_sound(reach, starts, is_open)

    // The list is also the queue, and the squares that have left it have no open neighbor unseen.
    invariant every index in 0..explored { is_explored(reach.has, reach.squares[index], is_open) }
    decreases reach.squares.size - explored + area - reach.has.count(has => has)

    square = reach.squares[explored]
    around = neighbors(square, facing: facing)
    spec unlisted = reach.squares.size - reach.has.count(has => has)
    for at, next in around {
      invariant reach.squares.size - reach.has.count(has => has) == unlisted
      invariant is_sound(reach, starts, is_open) and is_rooted(reach, starts)
      invariant every earlier in 0..at {
        if is_open[around[earlier]] { reach.has[around[earlier]] }
      }

      if is_open[next] and not reach.has[next] {
        reach.add(next)
        reach.steps.push(Step { from: next, to: square })
      }
    }

    explored += 1
  }

  reach
}

fn Reach.add(edit self, square: Square) {
  @has[square] = true
  @squares.push(square)
}

// The open squares, in groups that are joined by their sides.
pub fn patches(is_open: [Bool; area]) -> List<List<Square>> {
  var is_unlisted = is_open
  var found = List<List<Square>>()
  for square in 0..area {
    if not is_unlisted[square] { continue }
    patch = spread([square], is_unlisted).squares
    for part in patch { is_unlisted[part] = false }
    found.push(patch)
  }

  found
}

// The shortest way over open squares from one square to another, with both of its ends.
pub fn way_between(from: Square, to: Square, is_open: [Bool; area]) -> List<Square>? {
  claim if result is some(way) {
    is_open_way(way, from, to, is_open)
  } else {
    every way: List<Square> { not is_open_way(way, from, to, is_open) }
  }

  if not is_open[to] { return none }
  reach = spread([to], is_open)
  if not reach.has[from] { return none }
  var way: List<Square> = [from]
  for at, step in reverse reach.steps {
    // The way has got to the start, or to a square whose own step is still to come.
    invariant reach.squares[..at + 1].has(way[way.size - 1])

    if way.last() == step.from { way.push(step.to) }
  }

  way
}

pub spec fn is_open_way(way: [Square], from: Square, to: Square, is_open: [Bool; area]) -> Bool {
  is_way(way)
    and way[0] == from
    and way[way.size - 1] == to
    and every square in way { is_open[square] }
}

// After the starts, each step brings in one new square, and leads to one that was found before it.
pub spec fn is_rooted(reach: Reach, starts: [Square]) -> Bool {
  reach.squares.size == starts.size + reach.steps.size
    and reach.squares[..starts.size] == starts
    and every at, step in reach.steps {
      reach.squares[starts.size + at] == step.from
        and reach.squares[..starts.size + at].has(step.to)
        and not reach.squares[..starts.size + at].has(step.from)
    }
}

// The search has taken in nothing but starts and open squares, and its steps stay among them.
pub spec fn is_sound(reach: Reach, starts: [Square], is_open: [Bool; area]) -> Bool {
  (every square in reach.squares { reach.has[square] })
    and (every square: Square {
      if reach.has[square] {
        reach.squares.has(square) and (is_open[square] or starts.has(square))
      }
    })
    and every step in reach.steps {
      reach.has[step.from] and reach.has[step.to] and are_adjacent(step.to, step.from)
    }
}

pub spec fn is_explored(has: [Bool; area], square: Square, is_open: [Bool; area]) -> Bool {
  every next: Square {
    if are_adjacent(square, next) and is_open[next] { has[next] }
  }
}
