// A breadth-first search, which finds flats, lakes and the ways across them.
import ./grid { Square, are_adjacent, area, neighbors }

pub data Step { from: Square, to: Square }

// Each square that was reached has a step that leads back toward the nearest start. Both lists have
// the nearest squares first.
pub data Reach { has: [Bool; area], squares: List<Square>, steps: List<Step> }

// Finds all that can be reached from the starts by walking over open squares.
pub fn spread(starts: [Square], is_open: [Bool; area]) -> Reach {
  claim every start in starts { result.has[start] }
  claim is_sound(result, starts, is_open)
  claim every square in result.squares { is_explored(result.has, square, is_open) }

  var reach = Reach { has: [false; area], squares: [], steps: [] }
  for start in starts { reach.add(start) }

  var explored: Size = 0
  while explored < reach.squares.size {
    invariant explored <= reach.squares.size and is_sound(reach, starts, is_open)

    // The list is also the queue, and the squares that have left it have no open neighbor unseen.
    invariant every index in 0..explored { is_explored(reach.has, reach.squares[index], is_open) }

    square = reach.squares[explored]
    around = neighbors(square)
    for at, next in around {
      invariant is_sound(reach, starts, is_open)
      invariant every start in starts { reach.has[start] }
      invariant every earlier in 0..at {
        if is_open[around[earlier]] { reach.has[around[earlier]] }
      }

      if is_open[next] and not reach.has[next] {
        reach.add(next)
        reach.steps.push(Step { from: next, to: square })
      }
    }

    explored += 1
  }

  reach
}

fn Reach.add(edit self, square: Square) {
  @has[square] = true
  @squares.push(square)
}

// The shortest way from a square back to a start, with both of its ends.
pub fn Reach.way_back(self, from: Square) -> List<Square>? {
  if not @has[from] { return none }
  var way: List<Square> = [from]
  for step in reverse @steps {
    if way.last() == step.from { way.push(step.to) }
  }

  way
}

// The search has taken in nothing but starts and open squares, and its steps stay among them.
pub spec fn is_sound(reach: Reach, starts: [Square], is_open: [Bool; area]) -> Bool {
  (every square in reach.squares { reach.has[square] })
    and (every square: Square {
      if reach.has[square] {
        reach.squares.has(square) and (is_open[square] or starts.has(square))
      }
    })
    and every step in reach.steps {
      reach.has[step.from] and reach.has[step.to] and are_adjacent(step.to, step.from)
    }
}

pub spec fn is_explored(has: [Bool; area], square: Square, is_open: [Bool; area]) -> Bool {
  every next: Square {
    if are_adjacent(square, next) and is_open[next] { has[next] }
  }
}
