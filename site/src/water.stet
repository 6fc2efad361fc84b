// What is true of water that has come to rest, and of the way that it got there.
//
// Levels are in centimeters, and water is counted in whole barrels. One barrel covers one square to
// a depth of one centimeter, so nothing is ever rounded.
import ./grid { Square, are_adjacent, area, is_way, squares_where }
import ./land { max_height }
import ./reach { patches }

pub const block = 100
pub const max_level = max_height * block

pub type Level = Int where 0 <= it <= max_level

// `surface` is the top of the water, or of the ground where that's dry. A lake rises a whole
// centimeter at a time, and keeps the barrels that don't yet make up another as `spare`.
pub type Water {
  pub readonly ground: [Level; area],
  pub readonly surface: [Level; area],
  pub readonly spare: [Size; area],
}
  claim is_at_rest(@ground, @surface)
  claim every square: Square {
    if @spare[square] > 0 { @surface[square] > @ground[square] }
  }
  claim hoards_nothing(@surface, @spare)

pub fn Water.new(ground: [Level; area], surface: [Level; area], spare: [Size; area]) -> Water {
  proved require is_at_rest(ground, surface) and hoards_nothing(surface, spare)
  proved require every square: Square {
    if spare[square] > 0 { surface[square] > ground[square] }
  }

  Water { ground, surface, spare }
}

// Nothing next to a wet square is lower than its surface. So a lake is level, and its shore holds
// it.
pub spec fn is_at_rest(ground: [Level; area], surface: [Level; area]) -> Bool {
  (every square: Square { surface[square] >= ground[square] })
    and (every square: Square {
      if ground[square] == 0 { surface[square] == 0 }
    })
    and every wet: Square {
      every next: Square {
        if surface[wet] > ground[wet] and are_adjacent(wet, next) { surface[next] >= surface[wet] }
      }
    }
}

// Spare barrels can neither spill nor raise their lake. They lie only in a hollow, and no flat has
// as many of them as it has squares.
pub spec fn hoards_nothing(surface: [Level; area], spare: [Size; area]) -> Bool {
  (every square: Square {
    if spare[square] > 0 { is_in_hollow(surface, square) }
  })
    and every patch: [Bool; area] {
      if is_whole(surface, patch) and size_of(patch) > 0 { total_on(patch, spare) < size_of(patch) }
    }
}

pub spec fn is_in_hollow(surface: [Level; area], square: Square) -> Bool {
  any patch: [Bool; area] { patch[square] and is_hollow(surface, patch, surface[square]) }
}

// The patch is all at one level, and all of its shore is higher.
pub spec fn is_hollow(surface: [Level; area], patch: [Bool; area], level: Int) -> Bool {
  (every square: Square {
    if patch[square] { surface[square] == level }
  })
    and every square: Square {
      every next: Square {
        if patch[square] and are_adjacent(square, next) and not patch[next] {
          surface[next] > level
        }
      }
    }
}

// The patch cuts no flat in two. The smallest one that has a lake is that lake, and any dry ground
// that's level with it.
pub spec fn is_whole(surface: [Level; area], patch: [Bool; area]) -> Bool {
  every square: Square {
    every next: Square {
      if patch[square] and are_adjacent(square, next) and surface[next] == surface[square] {
        patch[next]
      }
    }
  }
}

pub spec fn size_of(patch: [Bool; area]) -> Int { patch.count(has => has) }

pub spec fn total_on(patch: [Bool; area], barrels: [Size; area]) -> Int {
  range_list(0, area).sum(square => if patch[square] { barrels[square] } else { 0 })
}

pub fn Water.depth(self, square: Square) -> Int { @surface[square] - @ground[square] }

pub fn Water.is_wet(self, square: Square) -> Bool { @depth(square) > 0 }

// All the barrels in all the lakes.
pub spec fn in_lakes(water: Water) -> Int {
  water.surface.sum() - water.ground.sum() + water.spare.sum()
}

pub fn Water.barrels(self) -> Int {
  claim result == in_lakes(self)

  @surface.sum() - @ground.sum() + @spare.sum()
}

// The squares of each lake.
pub fn Water.lakes(self) -> List<List<Square>> { patches(squares_where(square => @is_wet(square))) }

// Some barrels that ran from one square to the next.
pub data Flow { from: Square, to: Square, barrels: Size }

pub spec fn gain(flow: Flow, square: Square) -> Int {
  (if flow.to == square { flow.barrels } else { 0 })
    - (if flow.from == square { flow.barrels } else { 0 })
}

// Water doesn't jump, and doesn't climb onto ground that's above it.
pub spec fn is_natural(flow: Flow, ground: [Level; area], surface: [Level; area]) -> Bool {
  are_adjacent(flow.from, flow.to) and ground[flow.to] <= surface[flow.from]
}

// The barrels that a square has once some flows have run.
pub spec fn held(square: Square, poured: [Size; area], flows: [Flow]) -> Int {
  poured[square] + flows.sum(flow => gain(flow, square))
}

// The flows are in the order that they ran, and each is judged by the water that there was then. So
// this also covers a lake that has since drained away, or merged with another.
pub spec fn take_lowest_ways(flows: [Flow], ground: [Level; area], poured: [Size; area]) -> Bool {
  every at, flow in flows { takes_lowest_way(flow, ground, poured, flows[..at + 1]) }
}

// Water runs onto some ground only when all that it could have reached over lower ground is inside
// the crater, and already full to that height.
pub spec fn takes_lowest_way(
  flow: Flow,
  ground: [Level; area],
  poured: [Size; area],
  so_far: [Flow],
) -> Bool {
  every way: List<Square> {
    if is_lower_way(way, flow, ground) {
      every square in way {
        ground[square] > 0 and ground[square] + held(square, poured, so_far) >= ground[flow.to]
      }
    }
  }
}

pub spec fn is_lower_way(way: [Square], flow: Flow, ground: [Level; area]) -> Bool {
  is_way(way)
    and (way[0] == flow.from or are_adjacent(flow.from, way[0]))
    and every square in way { ground[square] < ground[flow.to] }
}

// The way is all under water, so both of its ends are in one lake.
spec fn is_in_one_lake(water: Water, way: [Square]) -> Bool {
  is_way(way) and every square in way { water.is_wet(square) }
}

pub proof fn a_lake_is_level(water: Water, way: [Square]) {
  require is_in_one_lake(water, way)
  claim every at in 0..way.size { water.surface[way[at]] == water.surface[way[0]] }
}

// If water ran from a lake onto dry land, the lake is full to that spot, and no other spot on its
// shore is lower.
pub proof fn a_lake_spills_at_its_lowest_outlet(
  water: Water,
  spill: Flow,
  way: [Square],
  shore: Square,
) {
  require is_natural(spill, water.ground, water.surface) and not water.is_wet(spill.to)
  require is_in_one_lake(water, way) and way[0] == spill.from
  require are_adjacent(way[way.size - 1], shore) and not water.is_wet(shore)
  claim water.ground[spill.to] == water.surface[spill.from]
  claim water.ground[spill.to] <= water.ground[shore]

  a_lake_is_level(water, way)
}
