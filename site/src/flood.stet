// Pours water over dry ground, and follows it until every barrel is in a lake or outside.
//
// It works on one flat at a time. A flat is a patch of squares whose surfaces are equally high, wet
// or dry. If it has a way down, its water leaves by that. Otherwise it's a hollow, which fills
// until it meets its lowest shore. That shore is then part of the flat, and that's how lakes both
// spill and merge.
import ./grid { Square, are_adjacent, area, neighbors, squares_where }
import ./reach { Reach, Step, spread }
import ./water { Flow, Level, Water, gain, in_lakes, is_at_rest, is_natural, max_level }

// `lost` is the number of barrels that went over the outer rim.
pub data Settled { water: Water, lost: Int, flows: List<Flow> }

// `poured` has the barrels that start on each square. There's at least one on every square of the
// crater, as after any rain.
pub fn settle(ground: [Level; area], poured: [Size; area]) -> Settled {
  claim result.water.ground == ground and result.lost >= 0
  claim in_lakes(result.water) + result.lost == poured.sum()
  claim every flow in result.flows { is_natural(flow, ground, result.water.surface) }

  // The flows tell the whole story, since no square gains or loses water in any other way.
  claim every square: Square {
    if ground[square] > 0 {
      result.water.depth(square) + result.water.spare[square]
        == poured[square] + result.flows.sum(flow => gain(flow, square))
    }
  }

  var flood = Flood {
    ground,
    poured,
    surface: ground,
    running: poured,
    spare: [0; area],
    flows: [],
  }

  while flood.highest_running() is some(square) { flood.run_from(square) }

  Settled {
    water: Water(ground, flood.surface, flood.spare),
    lost: flood.running.sum(),
    flows: flood.flows,
  }
}

// `running` has the barrels that haven't found a lake. Outside the crater, they never do.
type Flood {
  ground: [Level; area],
  poured: [Size; area],
  surface: [Level; area],
  running: [Size; area],
  spare: [Size; area],
  flows: List<Flow>,
}
  claim is_at_rest(@ground, @surface)
  claim every square: Square {
    if @spare[square] > 0 { @surface[square] > @ground[square] }
  }
  claim @surface.sum() - @ground.sum() + @spare.sum() + @running.sum() == @poured.sum()
  claim every flow in @flows { is_natural(flow, @ground, @surface) }
  claim every square: Square {
    @surface[square] - @ground[square] + @spare[square] + @running[square]
      == @poured[square] + @flows.sum(flow => gain(flow, square))
  }

// Working from the top down lets a hollow hear from all its streams before it fills.
fn Flood.highest_running(self) -> Square? {
  claim if result is some(found) {
    @ground[found] > 0
  } else {
    every square: Square { @ground[square] == 0 or @running[square] == 0 }
  }

  var highest: Square? = none
  for square in 0..area {
    if @ground[square] == 0 or @running[square] == 0 { continue }
    if highest is some(best) and @surface[best] >= @surface[square] { continue }
    highest = square
  }

  highest
}

fn Flood.run_from(edit self, start: Square) {
  proved require @ground[start] > 0
  claim @ground == old @ground and @poured == old @poured

  level = @surface[start]
  flat = flat_around(@surface, [start], level).squares
  falls = flat.filter_map(square => steepest_fall(@surface, square))
  if falls.is_empty() {
    @fill(flat.min_by(square => @ground[square]) else start)
  } else {
    @drain(falls, level)
  }
}

// Each square's water leaves by the nearest fall.
fn Flood.drain(edit self, falls: [Step], level: Level) {
  proved require every fall in falls { @surface[fall.from] == level and is_open(@surface, fall) }
  claim @ground == old @ground and @poured == old @poured

  flat = flat_around(@surface, falls.map(fall => fall.from), level)
  @run_along(flat.steps.reversed())
  @run_along(falls)
}

// Gathers a hollow's water at its deepest square, and raises the whole hollow with it.
fn Flood.fill(edit self, deepest: Square) {
  proved require @surface[deepest] > 0
  claim @ground == old @ground and @poured == old @poured

  level = @surface[deepest]
  hollow = flat_around(@surface, [deepest], level)
  brim = lowest_shore(@surface, hollow.has)
  @stir(hollow.squares)
  @run_along(hollow.steps.reversed())

  rise = Size(min(@running[deepest] / hollow.squares.size, brim - level))
  @share_out(hollow.steps, rise)
  @raise(hollow.has, Level(level + rise))
  if level + rise < brim { @keep_spare(deepest) }
}

// A lake's spare barrels may now help to make up another centimeter.
fn Flood.stir(edit self, hollow: [Square]) {
  claim has_same_levels(self, old self)

  for square in hollow {
    @running[square] += @spare[square]
    @spare[square] = 0
  }
}

fn Flood.keep_spare(edit self, square: Square) {
  // A hollow always catches enough rain to cover its own floor.
  require @surface[square] > @ground[square]
  claim has_same_levels(self, old self)

  @spare[square] += @running[square]
  @running[square] = 0
}

fn Flood.run_along(edit self, steps: [Step]) {
  proved require every step in steps { is_open(@surface, step) }
  claim has_same_levels(self, old self)

  for step in steps { @pass(step, @running[step.from]) }
}

// Sends water outward, against the steps, so that each square on them is left with one share.
fn Flood.share_out(edit self, steps: [Step], share: Size) {
  proved require every step in steps { is_level(@surface, step) }
  claim has_same_levels(self, old self)

  var needs = [share; area]
  for step in reverse steps { needs[step.to] += needs[step.from] }
  for step in steps {
    @pass(Step { from: step.to, to: step.from }, needs[step.from])
  }
}

// This is the only way that water gets from one square to another.
fn Flood.pass(edit self, step: Step, barrels: Size) {
  proved require is_open(@surface, step)
  claim has_same_levels(self, old self)

  if barrels == 0 { return }
  @running[step.from] -= barrels
  @running[step.to] += barrels
  @flows.push(Flow { from: step.from, to: step.to, barrels })
}

// Each square of the hollow rises to the level on its own running water.
fn Flood.raise(edit self, hollow: [Bool; area], level: Level) {
  proved require every square: Square {
    if hollow[square] { 0 < @surface[square] <= level }
  }

  proved require holds(@surface, hollow, level)
  claim @ground == old @ground and @poured == old @poured

  var surface = @surface, running = @running
  for square in 0..area {
    if not hollow[square] { continue }
    running[square] -= level - surface[square]
    surface[square] = level
  }

  @surface = surface
  @running = running
}

fn flat_around(surface: [Level; area], starts: [Square], level: Level) -> Reach {
  proved require every start in starts { surface[start] == level }
  claim every square: Square {
    if result.has[square] { surface[square] == level and result.squares.has(square) }
  }

  claim every step in result.steps { is_level(surface, step) }

  spread(starts, squares_where(square => surface[square] == level))
}

fn steepest_fall(surface: [Level; area], from: Square) -> Step? {
  claim if result is some(fall) { fall.from == from and is_open(surface, fall) }

  to = try neighbors(from).min_by(next => surface[next])
  if surface[to] < surface[from] { Step { from, to } } else { none }
}

fn lowest_shore(surface: [Level; area], hollow: [Bool; area]) -> Level {
  claim holds(surface, hollow, result)

  var lowest: Level = max_level
  for square in 0..area {
    if not hollow[square] { continue }
    for next in neighbors(square) {
      if not hollow[next] { lowest = min(lowest, surface[next]) }
    }
  }

  lowest
}

// No part of the hollow's shore is below the level.
spec fn holds(surface: [Level; area], hollow: [Bool; area], level: Int) -> Bool {
  every square: Square {
    every next: Square {
      if hollow[square] and are_adjacent(square, next) and not hollow[next] {
        surface[next] >= level
      }
    }
  }
}

spec fn is_open(surface: [Level; area], step: Step) -> Bool {
  are_adjacent(step.from, step.to) and surface[step.to] <= surface[step.from]
}

spec fn is_level(surface: [Level; area], step: Step) -> Bool {
  are_adjacent(step.from, step.to) and surface[step.to] == surface[step.from]
}

spec fn has_same_levels(a: Flood, b: Flood) -> Bool {
  a.ground == b.ground and a.poured == b.poured and a.surface == b.surface
}
