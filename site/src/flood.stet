// Pours water over dry ground, and follows it until every barrel is in a lake or outside.
//
// It works on one flat at a time. A flat is a patch of squares whose surfaces are equally high, wet
// or dry. If it has a way down, its water leaves by that. Otherwise it's a hollow, which fills
// until it meets its lowest shore. That shore is then part of the flat, and that's how lakes both
// spill and merge.
import ./grid { Square, are_adjacent, area, neighbors, squares_where }
import ./reach { Reach, Step, is_rooted, spread }
import ./water {
  Flow, Level, Water, gain, held, in_lakes, is_at_rest, is_lower_way, is_natural, max_level,
  take_lowest_ways, takes_lowest_way,
}

part proofs/flood

// `lost` is the number of barrels that went over the outer rim.
pub data Settled { water: Water, lost: Int, flows: List<Flow> }

// `poured` has the barrels that start on each square. There's at least one on every square of the
// crater, as after any rain.
pub fn settle(ground: [Level; area], poured: [Size; area]) -> Settled {
  claim result.water.ground == ground and result.lost >= 0
  claim in_lakes(result.water) + result.lost == poured.sum()
  claim every flow in result.flows { is_natural(flow, ground, result.water.surface) }
  claim take_lowest_ways(result.flows, ground, poured)

  // The flows tell the whole story, since no square gains or loses water in any other way.
  claim every square: Square {
    if ground[square] > 0 {
      result.water.depth(square) + result.water.spare[square]
        == poured[square] + result.flows.sum(flow => gain(flow, square))
    }
  }

  var flood = Flood {
    ground,
    poured,
    surface: ground,
    running: poured,
    spare: [0; area],
    flows: [],
  }

  while flood.highest_running() is some(square) { flood.run_from(square) }

  Settled {
    water: Water(ground, flood.surface, flood.spare),
    lost: flood.running.sum(),
    flows: flood.flows,
  }
}

// `running` has the barrels that haven't found a lake. Outside the crater, they never do.
type Flood {
  ground: [Level; area],
  poured: [Size; area],
  surface: [Level; area],
  running: [Size; area],
  spare: [Size; area],
  flows: List<Flow>,
}
  claim is_at_rest(@ground, @surface)
  claim every square: Square {
    if @spare[square] > 0 { @surface[square] > @ground[square] }
  }
  claim @surface.sum() - @ground.sum() + @spare.sum() + @running.sum() == @poured.sum()
  claim every flow in @flows { is_natural(flow, @ground, @surface) }
  claim take_lowest_ways(@flows, @ground, @poured)
  claim every square: Square {
    @surface[square] - @ground[square] + @spare[square] + @running[square]
      == @poured[square] + @flows.sum(flow => gain(flow, square))
  }

// Working from the top down lets a hollow hear from all its streams before it fills.
fn Flood.highest_running(self) -> Square? {
  claim if result is some(found) {
    @ground[found] > 0
  } else {
    every square: Square { @ground[square] == 0 or @running[square] == 0 }
  }

  var highest: Square? = none
  for square in 0..area {
    if @ground[square] == 0 or @running[square] == 0 { continue }
    if highest is some(best) and @surface[best] >= @surface[square] { continue }
    highest = square
  }

  highest
}

fn Flood.run_from(edit self, start: Square) {
  proved require @ground[start] > 0
  claim @ground == old @ground and @poured == old @poured

  level = @surface[start]
  flat = flat_around(@surface, start)
  falls = flat.squares.filter_map(square => steepest_fall(@surface, square))
  if falls.is_empty() {
    @fill(flat.has, flat.squares.min_by(square => @ground[square]) else start)
  } else {
    @drain(flat.has, falls, level)
  }
}

// Each square's water leaves by the nearest fall.
fn Flood.drain(edit self, flat: [Bool; area], falls: [Step], level: Level) {
  proved require is_flat(@surface, flat, level)
  proved require every fall in falls { flat[fall.from] and is_steepest(@surface, fall) }
  proved require every square: Square {
    if flat[square] and has_fall(@surface, square) {
      any fall in falls { fall.from == square }
    }
  }

  claim @ground == old @ground and @poured == old @poured

  @run_along(spread(falls.map(fall => fall.from), flat).steps.reversed())
  @run_along(falls)
}

// Gathers a hollow's water at its deepest square, and raises the whole hollow with it.
fn Flood.fill(edit self, flat: [Bool; area], deepest: Square) {
  proved require flat[deepest] and @surface[deepest] > 0
  proved require is_flat(@surface, flat, @surface[deepest])
  proved require every square: Square {
    if flat[square] { not has_fall(@surface, square) }
  }

  claim @ground == old @ground and @poured == old @poured

  level = @surface[deepest]
  hollow = spread([deepest], flat)
  brim = lowest_shore(@surface, hollow.has)
  @stir(hollow.squares)
  @run_along(hollow.steps.reversed())

  rise = Size(min(@running[deepest] / hollow.squares.size, brim - level))
  @share_out(hollow.steps, rise)
  @raise(hollow.has, Level(level + rise))
  if level + rise < brim { @keep_spare(deepest) }
}

// A lake's spare barrels may now help to make up another centimeter.
fn Flood.stir(edit self, hollow: [Square]) {
  claim has_same_levels(self, old self)

  for square in hollow {
    @running[square] += @spare[square]
    @spare[square] = 0
  }
}

fn Flood.keep_spare(edit self, square: Square) {
  // A hollow always catches enough rain to cover its own floor.
  require @surface[square] > @ground[square]
  claim has_same_levels(self, old self)

  @spare[square] += @running[square]
  @running[square] = 0
}

fn Flood.run_along(edit self, steps: [Step]) {
  proved require every step in steps { is_steepest(@surface, step) }
  claim has_same_levels(self, old self)

  for step in steps { @pass(step, @running[step.from]) }
}

// Sends water outward, against the steps, so that each square on them is left with one share.
fn Flood.share_out(edit self, steps: [Step], share: Size) {
  proved require every step in steps {
    is_steepest(@surface, Step { from: step.to, to: step.from })
  }

  claim has_same_levels(self, old self)

  var needs = [share; area]
  for step in reverse steps { needs[step.to] += needs[step.from] }
  for step in steps {
    @pass(Step { from: step.to, to: step.from }, needs[step.from])
  }
}

// This is the only way that water gets from one square to another.
fn Flood.pass(edit self, step: Step, barrels: Size) {
  proved require is_steepest(@surface, step)
  claim has_same_levels(self, old self)

  if barrels == 0 { return }
  flow = Flow { from: step.from, to: step.to, barrels }
  @running[step.from] -= barrels
  @running[step.to] += barrels
  @flows.push(flow)
  proof the_steepest_way_is_lowest(flow, @ground, @surface, @poured, @flows)
}

// Each square of the hollow rises to the level on its own running water.
fn Flood.raise(edit self, hollow: [Bool; area], level: Level) {
  proved require every square: Square {
    if hollow[square] { 0 < @surface[square] <= level }
  }

  proved require holds(@surface, hollow, level)
  claim @ground == old @ground and @poured == old @poured

  var surface = @surface, running = @running
  for square in 0..area {
    if not hollow[square] { continue }
    running[square] -= level - surface[square]
    surface[square] = level
  }

  @surface = surface
  @running = running
}

fn flat_around(surface: [Level; area], start: Square) -> Reach {
  claim result.has[start] and is_flat(surface, result.has, surface[start])
  claim every square: Square { result.has[square] == result.squares.has(square) }

  spread([start], squares_where(square => surface[square] == surface[start]))
}

fn steepest_fall(surface: [Level; area], from: Square) -> Step? {
  claim (result is not none) == has_fall(surface, from)
  claim if result is some(fall) { fall.from == from and is_steepest(surface, fall) }

  to = try neighbors(from).min_by(next => surface[next])
  if surface[to] < surface[from] { Step { from, to } } else { none }
}

fn lowest_shore(surface: [Level; area], hollow: [Bool; area]) -> Level {
  claim holds(surface, hollow, result)

  var lowest: Level = max_level
  for square in 0..area {
    if not hollow[square] { continue }
    for next in neighbors(square) {
      if not hollow[next] { lowest = min(lowest, surface[next]) }
    }
  }

  lowest
}

// No part of the hollow's shore is below the level.
spec fn holds(surface: [Level; area], hollow: [Bool; area], level: Int) -> Bool {
  every square: Square {
    every next: Square {
      if hollow[square] and are_adjacent(square, next) and not hollow[next] {
        surface[next] >= level
      }
    }
  }
}

// The patch is all at one level, and leaves out no neighbor that's at that level too.
spec fn is_flat(surface: [Level; area], patch: [Bool; area], level: Int) -> Bool {
  (every square: Square {
    if patch[square] { surface[square] == level }
  })
    and every square: Square {
      every next: Square {
        if patch[square] and are_adjacent(square, next) and surface[next] == level { patch[next] }
      }
    }
}

spec fn has_fall(surface: [Level; area], square: Square) -> Bool {
  any next: Square {
    are_adjacent(square, next) and surface[next] < surface[square]
  }
}

// The step doesn't go up, and no other from its square goes lower.
spec fn is_steepest(surface: [Level; area], step: Step) -> Bool {
  are_adjacent(step.from, step.to)
    and surface[step.to] <= surface[step.from]
    and every next: Square {
      if are_adjacent(step.from, next) { surface[step.to] <= surface[next] }
    }
}

spec fn has_same_levels(a: Flood, b: Flood) -> Bool {
  a.ground == b.ground and a.poured == b.poured and a.surface == b.surface
}
