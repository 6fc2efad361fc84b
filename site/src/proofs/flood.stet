// The lemmas behind flood.stet's claims. In order, they show that water takes the lowest way, that
// no lake hoards its rain, that the water comes to rest, and that no square gives more than it has.
part of flood

// Ground that's lower than where the water went can only be under a lake that's at least that high.
proof fn the_steepest_way_is_lowest(
  flow: Flow,
  ground: [Level; area],
  surface: [Level; area],
  poured: [Size; area],
  so_far: [Flow],
) {
  require is_at_rest(ground, surface)
    and is_steepest(surface, Step { from: flow.from, to: flow.to })
  require every square: Square {
    ground[square] + held(square, poured, so_far) >= surface[square]
  }

  claim takes_lowest_way(flow, ground, poured, so_far)

  prove every way: List<Square> {
    if is_lower_way(way, flow, ground) {
      every at in 0..way.size { surface[way[at]] >= ground[flow.to] }
    }
  }
}

// A search over one level links all that it reaches to its start.
proof fn a_flat_is_in_one_piece(surface: [Level; area], flat: Reach, start: Square) {
  require is_rooted(flat, [start])
  require every square: Square {
    if flat.has[square] { flat.squares.has(square) }
  }

  require every step in flat.steps {
    are_adjacent(step.from, step.to) and surface[step.from] == surface[step.to]
  }

  claim is_in_one_piece(surface, flat.has)

  prove every other: [Bool; area] {
    if is_whole(surface, other) {
      every at in 0..flat.squares.size { other[flat.squares[at]] == other[start] }
    }
  }
}

proof fn less_spare_hoards_nothing(
  surface: [Level; area],
  before: [Size; area],
  after: [Size; area],
) {
  require hoards_nothing(surface, before)
    and every square: Square { after[square] <= before[square] }
  claim hoards_nothing(surface, after)
}

// The rest of a patch is as it was, and the hollow adds squares to it but no spare barrels.
proof fn rising_hoards_nothing(
  before: [Level; area],
  after: [Level; area],
  hollow: [Bool; area],
  level: Level,
  spare: [Size; area],
) {
  require hoards_nothing(before, spare) and is_flat(before, hollow, level)
  require every square: Square {
    if hollow[square] {
      spare[square] == 0 and after[square] >= level
    } else {
      after[square] == before[square]
    }
  }

  claim hoards_nothing(after, spare)

  prove every square: Square {
    every patch: [Bool; area] {
      if spare[square] > 0 and patch[square] and is_hollow(before, patch, before[square]) {
        is_in_hollow(after, square)
      }
    }
  } by {
    prove without(patch, hollow)[square] and is_hollow(after, without(patch, hollow), after[square])
  }

  prove every patch: [Bool; area] {
    if is_whole(after, patch) and size_of(patch) > 0 { total_on(patch, spare) < size_of(patch) }
  } by {
    leaving_out(patch, hollow, spare)
    an_empty_patch_has_nothing(without(patch, hollow), spare)
  }
}

// A patch has all of the hollow or none of it, and the rest of the patch is as it was.
proof fn a_remainder_hoards_nothing(
  surface: [Level; area],
  hollow: [Bool; area],
  keeper: Square,
  before: [Size; area],
  after: [Size; area],
) {
  require hoards_nothing(surface, before) and is_in_one_piece(surface, hollow)
  require hollow[keeper] and is_hollow(surface, hollow, surface[keeper])
  require every square: Square {
    if hollow[square] { before[square] == 0 }
  }

  require every square: Square { square == keeper or after[square] == before[square] }
  require after[keeper] < size_of(hollow)
  claim hoards_nothing(surface, after)

  prove every patch: [Bool; area] {
    if is_whole(surface, patch) and size_of(patch) > 0 { total_on(patch, after) < size_of(patch) }
  } by {
    leaving_out(patch, hollow, before)
    an_empty_patch_has_nothing(without(patch, hollow), before)
    one_square_changes(patch, before, after, keeper)
  }
}

// From here to `each_gives` is just arithmetic on patches.
fn without(patch: [Bool; area], other: [Bool; area]) -> [Bool; area] {
  claim every square: Square { result[square] == (patch[square] and not other[square]) }

  var rest = patch
  for square in 0..area {
    if other[square] { rest[square] = false }
  }

  rest
}

spec fn total_before(end: Int, patch: [Bool; area], barrels: [Size; area]) -> Int {
  require 0 <= end <= area

  range_list(0, end).sum(square => if patch[square] { barrels[square] } else { 0 })
}

proof fn leaving_out(patch: [Bool; area], hollow: [Bool; area], spare: [Size; area]) {
  require every square: Square {
    if hollow[square] { spare[square] == 0 }
  }

  claim total_on(without(patch, hollow), spare) == total_on(patch, spare)
  claim size_of(without(patch, hollow)) <= size_of(patch)
  claim if every square: Square {
    if hollow[square] { patch[square] }
  } {
    size_of(without(patch, hollow)) + size_of(hollow) == size_of(patch)
  }
}

proof fn an_empty_patch_has_nothing(patch: [Bool; area], barrels: [Size; area]) {
  claim if size_of(patch) == 0 { total_on(patch, barrels) == 0 }
}

proof fn one_square_changes(
  patch: [Bool; area],
  before: [Size; area],
  after: [Size; area],
  changed: Square,
) {
  require every square: Square { square == changed or after[square] == before[square] }
  claim total_on(patch, after) - total_on(patch, before)
    == if patch[changed] { after[changed] - before[changed] } else { 0 }

  prove every end in 0..=area {
    total_before(end, patch, after) - total_before(end, patch, before)
      == if changed < end and patch[changed] { after[changed] - before[changed] } else { 0 }
  }
}

proof fn one_square_of(patch: [Bool; area], barrels: [Size; area], one: Square) {
  require patch[one]
  claim barrels[one] <= total_on(patch, barrels)
  claim if every square: Square { square == one or not patch[square] or barrels[square] == 0 } {
    barrels[one] == total_on(patch, barrels)
  }

  prove every end in 0..=area {
    total_before(end, patch, barrels) >= if one < end { barrels[one] } else { 0 }
  }
}

proof fn changes_within(patch: [Bool; area], before: [Size; area], after: [Size; area]) {
  require every square: Square { patch[square] or after[square] == before[square] }
  claim total_on(patch, after) - total_on(patch, before) == after.sum() - before.sum()
}

proof fn each_gives(patch: [Bool; area], before: [Size; area], after: [Size; area], share: Size) {
  require every square: Square {
    if patch[square] { after[square] == before[square] - share }
  }

  claim total_on(patch, after) == total_on(patch, before) - share * size_of(patch)

  prove every end in 0..=area {
    total_before(end, patch, after)
      == total_before(end, patch, before) - share * patch[..end].count(has => has)
  }
}

spec fn is_running(flood: Flood, square: Square) -> Bool {
  flood.ground[square] > 0 and flood.running[square] > 0
}

// Higher water moves first, and then the first in reading order.
spec fn rank(flood: Flood, square: Square) -> Int {
  flood.surface[square] * area + area - reading_place(square, flood.facing)
}

spec fn top_rank(flood: Flood) -> Int {
  if flood.highest_running() is some(square) { rank(flood, square) } else { 0 }
}

// The flat has no running water left, and none has come to any other square that's as high.
spec fn has_cleared(before: Flood, after: Flood, flat: [Bool; area], level: Int) -> Bool {
  every square: Square {
    if after.surface[square] >= level {
      after.running[square] <= if flat[square] { 0 } else { before.running[square] }
    }
  }
}

spec fn has_progressed(before: Flood, after: Flood, start: Square) -> Bool {
  after.surface.sum() > before.surface.sum()
    or (after.surface == before.surface and after.running[start] == 0 and every square: Square {
      if after.surface[square] >= after.surface[start] {
        after.running[square] <= before.running[square]
      }
    })
}

proof fn progress_runs_out(before: Flood, after: Flood, start: Square) {
  require before.highest_running() == start and before.ground == after.ground
  require before.facing == after.facing
  require has_progressed(before, after, start)
  claim after.surface.sum() <= area * max_level and top_rank(after) >= 0
  claim after.surface.sum() > before.surface.sum()
    or (after.surface.sum() == before.surface.sum() and top_rank(after) < top_rank(before))

  if after.highest_running() is some(next) { no_two_share_a_place(start, next, before.facing) }
}

proof fn no_two_share_a_place(a: Square, b: Square, facing: Direction) {
  claim a == b or reading_place(a, facing) != reading_place(b, facing)
}

// A hollow at the greatest height could have no shore, so it would reach the corner of the map.
proof fn a_hollow_is_below_the_top(surface: [Level; area], hollow: [Bool; area], square: Square) {
  require surface[0] == 0 and hollow[square] and is_hollow(surface, hollow, surface[square])
  claim surface[square] < max_level
  decreases square

  if square > 0 {
    spec nearer = Square(if square % side > 0 { square - 1 } else { square - side })
    if hollow[nearer] { a_hollow_is_below_the_top(surface, hollow, nearer) }
  }
}

// A dry hollow has never had a way down, so its rain is still there, and is enough to cover it.
spec fn keeps_its_rain(flood: Flood) -> Bool {
  every patch: [Bool; area] {
    every square: Square {
      if patch[square]
          and flood.ground[square] > 0
          and is_dry_hollow(flood, patch, flood.surface[square]) {
        flood.running[square] > 0
      }
    }
  }
}

spec fn is_dry_hollow(flood: Flood, patch: [Bool; area], level: Int) -> Bool {
  is_hollow(flood.surface, patch, level) and every square: Square {
    if patch[square] { flood.ground[square] == level }
  }
}

// A flat that has a fall is no part of a hollow.
proof fn draining_keeps_rain(before: Flood, after: Flood, flat: [Bool; area], fall: Step) {
  require keeps_its_rain(before)
    and has_same_levels(before, after)
    and is_in_one_piece(before.surface, flat)
  require flat[fall.from]
    and are_adjacent(fall.from, fall.to)
    and before.surface[fall.to] < before.surface[fall.from]
  require every square: Square {
    flat[square] or after.running[square] >= before.running[square]
  }

  claim keeps_its_rain(after)
}

// The hollow that was filled is wet now, and isn't on the shore of any that's still dry.
proof fn filling_keeps_rain(
  before: Flood,
  after: Flood,
  flat: [Bool; area],
  deepest: Square,
  rise: Size,
) {
  require keeps_its_rain(before) and before.ground == after.ground
  require flat[deepest]
    and is_in_one_piece(before.surface, flat)
    and after.surface[deepest] > after.ground[deepest]
  require is_hollow(before.surface, flat, before.surface[deepest])
    and holds(before.surface, flat, after.surface[deepest])
  require every square: Square {
    after.surface[square] == before.surface[square] + if flat[square] { rise } else { 0 }
  }

  require every square: Square {
    flat[square] or after.running[square] == before.running[square]
  }

  claim keeps_its_rain(after)

  prove every patch: [Bool; area] {
    every square: Square {
      if patch[square]
          and after.ground[square] > 0
          and is_dry_hollow(after, patch, after.surface[square]) {
        after.running[square] > 0
      }
    }
  } by {
    // If it didn't rise, it's still one flat, and its deepest square was wet already.
    prove if rise == 0 { is_whole(before.surface, patch) and not patch[deepest] }
    prove is_dry_hollow(before, patch, before.surface[square])
  }
}

proof fn each_has_one(patch: [Bool; area], barrels: [Size; area]) {
  claim if every square: Square {
    if patch[square] { barrels[square] > 0 }
  } {
    total_on(patch, barrels) >= size_of(patch)
  }
}

// The barrels that a square has to pass on along these steps.
spec fn asked_of(square: Square, steps: [Step], needs: [Size; area]) -> Int {
  claim result >= 0

  steps.sum(step => if step.to == square { needs[step.from] } else { 0 })
}

// No later step comes from the square that this one leads to, so none of their needs has changed.
proof fn passing_a_need_back(
  hollow: Reach,
  start: Square,
  at: Int,
  before: [Size; area],
  after: [Size; area],
) {
  require is_rooted(hollow, [start]) and 0 <= at < hollow.steps.size

  spec step = hollow.steps[at]

  require every square: Square {
    after[square] == before[square] + if square == step.to { before[step.from] } else { 0 }
  }

  claim hollow.squares[..at + 1].sum(square => after[square])
    == hollow.squares[..at + 2].sum(square => before[square])
  claim every square: Square {
    asked_of(square, hollow.steps[at..], after)
      == asked_of(square, hollow.steps[at + 1..], before) + after[square] - before[square]
  }

  prove every square: Square {
    asked_of(square, hollow.steps[at..], after) == asked_of(square, hollow.steps[at..], before)
  }
}
