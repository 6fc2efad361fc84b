// Pours water over dry ground, and follows it until every barrel is in a lake or outside.
//
// It works on one flat at a time. A flat is a patch of squares whose surfaces are equally high, wet
// or dry. If it has a way down, its water leaves by that. Otherwise it's a hollow, which fills
// until it meets its lowest shore. That shore is then part of the flat, and that's how lakes both
// spill and merge.
import ./grid {
  Direction, Square, are_adjacent, area, neighbors, reading_place, side, squares_where,
}
import ./reach { Reach, Step, is_rooted, spread }
import ./water {
  Flow, Level, Water, gain, held, hoards_nothing, in_lakes, is_at_rest, is_hollow, is_in_hollow,
  is_lower_way, is_natural, is_whole, max_level, size_of, take_lowest_ways, takes_lowest_way,
  total_on,
}

part proofs/flood

// The most that can be counted, which is far more than any crater gets.
pub const max_barrels = 1 << 56

// `lost` is the number of barrels that went over the outer rim.
pub data Settled { water: Water, lost: Int, flows: List<Flow> }

// `poured` has the barrels that start on each square. There has to be at least one on every square
// of the crater, as after any rain, so that a hollow can cover its own floor. Ties are settled as
// if `facing` were north.
pub fn settle(ground: [Level; area], poured: [Size; area], facing: Direction) -> Settled {
  // Water needs somewhere to go once the crater is full, and the margin gives it that.
  require ground[0] == 0
  require poured.sum() <= max_barrels
  require every square in 0..area { ground[square] == 0 or poured[square] > 0 }
  claim terminates
  claim never panics
  claim result.water.ground == ground and result.lost >= 0
  claim in_lakes(result.water) + result.lost == poured.sum()
  claim every flow in result.flows { is_natural(flow, ground, result.water.surface) }
  claim take_lowest_ways(result.flows, ground, poured)

  // The flows tell the whole story, since no square gains or loses water in any other way.
  claim every square: Square {
    if ground[square] > 0 {
      result.water.depth(square) + result.water.spare[square]
        == poured[square] + result.flows.sum(flow => gain(flow, square))
    }
  }

  var flood = Flood {
    ground,
    poured,
    facing,
    surface: ground,
    running: poured,
    spare: [0; area],
    flows: [],
  }

  while flood.highest_running() is some(square) {
    invariant flood.ground == ground and flood.poured == poured and keeps_its_rain(flood)

    // Each pass raises a lake, or else clears the highest running water and leaves only lower.
    decreases (area * max_level - flood.surface.sum(), top_rank(flood))

    spec before = flood
    flood.run_from(square)
    proof progress_runs_out(before, flood, square)
  }

  prove flood.surface.sum() >= ground.sum()
  Settled {
    water: Water(ground, flood.surface, flood.spare),
    lost: flood.running.sum(),
    flows: flood.flows,
  }
}

// `running` has the barrels that haven't found a lake. Outside the crater, they never do.
type Flood {
  ground: [Level; area],
  poured: [Size; area],
  facing: Direction,
  surface: [Level; area],
  running: [Size; area],
  spare: [Size; area],
  flows: List<Flow>,
}
  claim is_at_rest(@ground, @surface)
  claim every square: Square {
    if @spare[square] > 0 { @surface[square] > @ground[square] }
  }
  claim hoards_nothing(@surface, @spare)
  claim @surface.sum() - @ground.sum() + @spare.sum() + @running.sum() == @poured.sum()
  claim @poured.sum() <= max_barrels
  claim every flow in @flows { is_natural(flow, @ground, @surface) }
  claim take_lowest_ways(@flows, @ground, @poured)
  claim every square: Square {
    @surface[square] - @ground[square] + @spare[square] + @running[square]
      == @poured[square] + @flows.sum(flow => gain(flow, square))
  }

// Working from the top down lets a hollow hear from all its streams before it fills.
fn Flood.highest_running(self) -> Square? {
  claim if result is some(found) {
    is_running(self, found) and every square: Square {
      if is_running(self, square) { rank(self, square) <= rank(self, found) }
    }
  } else {
    every square: Square { not is_running(self, square) }
  }

  var highest: Square? = none
  for square in 0..area {
    invariant if highest is some(best) { best < square and is_running(self, best) }
    invariant every seen in 0..square {
      if is_running(self, seen) {
        highest is some(best) and rank(self, seen) <= rank(self, best)
      }
    }

    if @ground[square] == 0 or @running[square] == 0 { continue }
    if highest is some(best) and @moves_before(best, square) { continue }
    highest = square
  }

  highest
}

fn Flood.moves_before(self, one: Square, other: Square) -> Bool {
  if @surface[one] != @surface[other] { return @surface[one] > @surface[other] }
  reading_place(one, @facing) < reading_place(other, @facing)
}

fn Flood.run_from(edit self, start: Square) {
  proved require @ground[start] > 0 and @ground[0] == 0 and keeps_its_rain(self)
  claim never panics
  claim keeps_its_rain(self)
  claim @ground == old @ground and @poured == old @poured and @facing == old @facing
  claim has_progressed(old self, self, start)

  level = @surface[start]
  flat = flat_around(@surface, start, @facing)
  falls = flat.squares.filter_map(square => steepest_fall(@surface, square, @facing))
  if falls.is_empty() {
    @fill(flat.has, flat.squares.min_by(square => @ground[square]) else start)
  } else {
    @drain(flat.has, falls, level)
  }
}

// Each square's water leaves by the nearest fall.
fn Flood.drain(edit self, flat: [Bool; area], falls: [Step], level: Level) {
  proved require is_flat(@surface, flat, level) and is_in_one_piece(@surface, flat)
  proved require not falls.is_empty() and keeps_its_rain(self)
  proved require every fall in falls {
    flat[fall.from] and is_steepest(@surface, fall) and @surface[fall.to] < level
  }

  proved require every square: Square {
    if flat[square] and has_fall(@surface, square) {
      any fall in falls { fall.from == square }
    }
  }

  claim has_same_levels(self, old self)
  claim never panics
  claim has_cleared(old self, self, flat, level) and keeps_its_rain(self)

  edges = falls.map(fall => fall.from)
  reach = spread(edges, flat, facing: @facing)
  prove is_whole(@surface, reach.has) and reach.has[edges[0]]
  prove every square: Square { reach.has[square] == flat[square] }
  @gather(reach, edges)
  spec gathered = @running
  for at, fall in falls {
    invariant every done in 0..at { @running[falls[done].from] == 0 }
    invariant every square: Square {
      if @surface[square] >= level { @running[square] <= gathered[square] }
    }

    @pass(fall, @running[fall.from])
  }

  proof draining_keeps_rain(old self, self, flat, falls[0])
}

// Gathers a hollow's water at its deepest square, and raises the whole hollow with it.
fn Flood.fill(edit self, flat: [Bool; area], deepest: Square) {
  proved require flat[deepest] and @surface[deepest] > 0 and @ground[0] == 0
  proved require is_flat(@surface, flat, @surface[deepest]) and is_in_one_piece(@surface, flat)
  proved require keeps_its_rain(self)
  proved require every square: Square {
    if flat[square] { @ground[deepest] <= @ground[square] }
  }

  proved require every square: Square {
    if flat[square] { not has_fall(@surface, square) }
  }

  claim @ground == old @ground and @poured == old @poured and @facing == old @facing
  claim never panics
  claim keeps_its_rain(self)
  claim @surface.sum() > (old @surface).sum()
    or (@surface == old @surface and has_cleared(old self, self, flat, @surface[deepest]))

  level = @surface[deepest]
  hollow = spread([deepest], flat, facing: @facing)
  prove is_whole(@surface, hollow.has) and hollow.has == flat
  brim = lowest_shore(@surface, hollow.has)
  proof a_hollow_is_below_the_top(@surface, flat, deepest)

  // There's room to rise, and a floor that's still dry has the rain to cover itself.
  prove brim > level
  prove if @ground[deepest] == level { is_dry_hollow(self, flat, level) }
  @pool(hollow, deepest)

  rise = Size(min(@running[deepest] / hollow.squares.size, brim - level))
  @share_out(hollow, deepest, rise)
  @raise(hollow.has, level, rise)
  if level + rise < brim {
    // All that's left in the hollow is the remainder of that division.
    proof one_square_of(hollow.has, @running, deepest)
    proof a_flat_is_in_one_piece(@surface, hollow, deepest)
    @keep_spare(hollow.has, deepest)
  }

  // Nothing has changed outside the hollow.
  prove every square: Square {
    hollow.has[square] or @running[square] == (old @running)[square]
  }

  proof filling_keeps_rain(old self, self, flat, deepest, rise)
}

// Brings all of a hollow's loose barrels to one square.
fn Flood.pool(edit self, hollow: Reach, deepest: Square) {
  proved require is_rooted(hollow, [deepest]) and is_listed(hollow)
  proved require every step in hollow.steps { is_steepest(@surface, step) }
  claim never panics
  claim has_same_levels(self, old self) and total_on(hollow.has, @running) == @running[deepest]
  claim every square: Square {
    if hollow.has[square] {
      @spare[square] == 0 and (square == deepest or @running[square] == 0)
    } else {
      @running[square] == (old @running)[square]
    }
  }

  claim if every square in hollow.squares { (old @running)[square] > 0 } {
    @running[deepest] >= size_of(hollow.has)
  }

  @stir(hollow.squares)
  spec stirred = @running
  @gather(hollow, [deepest])
  proof one_square_of(hollow.has, @running, deepest)
  proof changes_within(hollow.has, stirred, @running)
  proof each_has_one(hollow.has, stirred)
}

// A lake's spare barrels may now help to make up another centimeter.
fn Flood.stir(edit self, hollow: [Square]) {
  claim has_same_levels(self, old self)
  claim never panics
  claim every square in hollow { @spare[square] == 0 }
  claim every square: Square { @running[square] >= (old @running)[square] }
  claim every square: Square {
    hollow.has(square) or @running[square] == (old @running)[square]
  }

  prove @surface.sum() >= @ground.sum()
  for square in hollow {
    invariant @spare.sum() + @running.sum() == (old @spare).sum() + (old @running).sum()

    @running[square] += @spare[square]
    @spare[square] = 0
  }

  proof less_spare_hoards_nothing(@surface, old @spare, @spare)
}

fn Flood.keep_spare(edit self, hollow: [Bool; area], square: Square) {
  proved require @surface[square] > @ground[square]
  proved require hollow[square] and is_hollow(@surface, hollow, @surface[square])
  proved require is_in_one_piece(@surface, hollow)
  proved require every part: Square {
    if hollow[part] { @spare[part] == 0 }
  }

  proved require @running[square] < size_of(hollow)
  claim has_same_levels(self, old self)
  claim every other: Square {
    @running[other] == if other == square { 0 } else { (old @running)[other] }
  }

  @spare[square] += @running[square]
  @running[square] = 0
  proof a_remainder_hoards_nothing(@surface, hollow, square, old @spare, @spare)
}

// Runs all the water that a search reached to the nearest of its starts.
fn Flood.gather(edit self, reach: Reach, starts: [Square]) {
  proved require is_rooted(reach, starts)
  proved require every step in reach.steps { is_steepest(@surface, step) }
  claim has_same_levels(self, old self) and @spare == old @spare
  claim never panics
  claim every step in reach.steps { @running[step.from] == 0 }
  claim every square: Square {
    reach.squares.has(square) or @running[square] == (old @running)[square]
  }

  for step in reverse reach.steps { @pass(step, @running[step.from]) }
}

// Sends water outward, against the steps, so that each square on them is left with one share.
fn Flood.share_out(edit self, hollow: Reach, start: Square, share: Size) {
  proved require is_rooted(hollow, [start]) and is_listed(hollow)
  proved require @running[start] >= share * hollow.squares.size
  proved require every step in hollow.steps {
    is_steepest(@surface, Step { from: step.to, to: step.from })
  }

  claim never panics
  claim has_same_levels(self, old self) and @spare == old @spare
  claim every square in hollow.squares { @running[square] >= share }
  claim total_on(hollow.has, @running) == total_on(hollow.has, old @running)
  claim every square: Square {
    @running[square] == (old @running)[square] or (share > 0 and hollow.has[square])
  }

  if share == 0 { return }
  needs = needs_along(hollow, start, share)
  for at, step in hollow.steps {
    invariant every square: Square {
      needs[square] >= share + asked_of(square, hollow.steps[at..], needs)
    }

    invariant every found in 0..=at {
      @running[hollow.squares[found]]
        >= share + asked_of(hollow.squares[found], hollow.steps[at..], needs)
    }

    invariant every square: Square {
      hollow.has[square] or @running[square] == (old @running)[square]
    }

    prove every square: Square {
      asked_of(square, hollow.steps[at..], needs)
        == asked_of(square, hollow.steps[at + 1..], needs)
          + if step.to == square { needs[step.from] } else { 0 }
    }

    @pass(Step { from: step.to, to: step.from }, needs[step.from])
  }

  proof changes_within(hollow.has, old @running, @running)
}

// The barrels that each square has to be sent, for itself and for all the squares beyond it.
fn needs_along(hollow: Reach, start: Square, share: Size) -> [Size; area] {
  proved require is_rooted(hollow, [start]) and share * hollow.squares.size <= max_barrels
  claim never panics
  claim result[start] == share * hollow.squares.size
  claim every square: Square {
    result[square] == share + asked_of(square, hollow.steps, result)
  }

  var needs = [share; area]
  for at, step in reverse hollow.steps {
    invariant hollow.squares[..at + 1].sum(square => needs[square]) == share * hollow.squares.size

    spec before = needs
    needs[step.to] += needs[step.from]
    proof passing_a_need_back(hollow, start, at, before, needs)
  }

  needs
}

// This is the only way that water gets from one square to another.
fn Flood.pass(edit self, step: Step, barrels: Size) {
  proved require is_steepest(@surface, step) and barrels <= @running[step.from]
  claim never panics
  claim has_same_levels(self, old self) and @spare == old @spare
  claim every square: Square {
    @running[square]
      == (old @running)[square] + gain(Flow { from: step.from, to: step.to, barrels }, square)
  }

  if barrels == 0 { return }
  flow = Flow { from: step.from, to: step.to, barrels }
  @running[step.from] -= barrels
  @running[step.to] += barrels
  @flows.push(flow)
  proof the_steepest_way_is_lowest(flow, @ground, @surface, @poured, @flows)
}

// Each square of the hollow rises to the level on its own running water.
fn Flood.raise(edit self, hollow: [Bool; area], level: Level, rise: Size) {
  proved require level > 0 and is_flat(@surface, hollow, level)
  proved require level + rise <= max_level and holds(@surface, hollow, level + rise)
  proved require every square: Square {
    if hollow[square] { @running[square] >= rise and @spare[square] == 0 }
  }

  claim never panics
  claim @ground == old @ground
    and @poured == old @poured
    and @facing == old @facing
    and @spare == old @spare
  claim every square: Square {
    @surface[square] == if hollow[square] { level + rise } else { (old @surface)[square] }
  }

  claim every square: Square {
    @running[square] == (old @running)[square] - if hollow[square] { rise } else { 0 }
  }

  claim @surface.sum() == (old @surface).sum() + rise * size_of(hollow)
  claim total_on(hollow, @running) == total_on(hollow, old @running) - rise * size_of(hollow)

  var surface = @surface, running = @running
  for square in 0..area {
    invariant surface.sum() == @surface.sum() + rise * hollow[..square].count(has => has)

    if not hollow[square] { continue }
    running[square] -= rise
    surface[square] = Level(level + rise)
  }

  proof each_gives(hollow, @running, running, rise)
  proof rising_hoards_nothing(@surface, surface, hollow, level, @spare)
  @surface = surface
  @running = running
}

fn flat_around(surface: [Level; area], start: Square, facing: Direction) -> Reach {
  claim result.has[start] and is_flat(surface, result.has, surface[start])
  claim is_listed(result) and is_in_one_piece(surface, result.has)

  flat = spread([start], squares_where(square => surface[square] == surface[start]), facing: facing)
  proof a_flat_is_in_one_piece(surface, flat, start)
  flat
}

fn steepest_fall(surface: [Level; area], from: Square, facing: Direction) -> Step? {
  claim (result is not none) == has_fall(surface, from)
  claim if result is some(fall) {
    fall.from == from and is_steepest(surface, fall) and surface[fall.to] < surface[from]
  }

  to = try neighbors(from, facing: facing).min_by(next => surface[next])
  if surface[to] < surface[from] { Step { from, to } } else { none }
}

fn lowest_shore(surface: [Level; area], hollow: [Bool; area]) -> Level {
  claim holds(surface, hollow, result)
  claim result == max_level or not holds(surface, hollow, result + 1)

  var lowest: Level = max_level
  for square in 0..area {
    if not hollow[square] { continue }
    for next in neighbors(square) {
      if not hollow[next] { lowest = min(lowest, surface[next]) }
    }
  }

  lowest
}

// No part of the hollow's shore is below the level.
spec fn holds(surface: [Level; area], hollow: [Bool; area], level: Int) -> Bool {
  every square: Square {
    every next: Square {
      if hollow[square] and are_adjacent(square, next) and not hollow[next] {
        surface[next] >= level
      }
    }
  }
}

// The patch is all at one level, and leaves out no neighbor that's at that level too.
spec fn is_flat(surface: [Level; area], patch: [Bool; area], level: Int) -> Bool {
  (every square: Square {
    if patch[square] { surface[square] == level }
  })
    and every square: Square {
      every next: Square {
        if patch[square] and are_adjacent(square, next) and surface[next] == level { patch[next] }
      }
    }
}

// No part of the patch is a flat by itself.
spec fn is_in_one_piece(surface: [Level; area], patch: [Bool; area]) -> Bool {
  every other: [Bool; area] {
    every shared: Square {
      if is_whole(surface, other) and patch[shared] and other[shared] {
        every square: Square {
          if patch[square] { other[square] }
        }
      }
    }
  }
}

spec fn has_fall(surface: [Level; area], square: Square) -> Bool {
  any next: Square {
    are_adjacent(square, next) and surface[next] < surface[square]
  }
}

// The step doesn't go up, and no other from its square goes lower.
spec fn is_steepest(surface: [Level; area], step: Step) -> Bool {
  are_adjacent(step.from, step.to)
    and surface[step.to] <= surface[step.from]
    and every next: Square {
      if are_adjacent(step.from, next) { surface[step.to] <= surface[next] }
    }
}

spec fn is_listed(reach: Reach) -> Bool {
  every square: Square { reach.has[square] == reach.squares.has(square) }
}

spec fn has_same_levels(a: Flood, b: Flood) -> Bool {
  a.ground == b.ground and a.poured == b.poured and a.facing == b.facing and a.surface == b.surface
}
