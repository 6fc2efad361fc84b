// Picks out the flows that are worth drawing.
import ./grid { Square, area, squares, squares_where }
import ./reach { way_between }
import ./water { Flow, Water }

// `is_spill` says that it's part of a lake's way out.
pub data Stream { from: Square, to: Square, barrels: Int, is_spill: Bool }

// The streams of a rain that left this water. Every spill is one. Other runoff has to carry more
// than the rain of two squares, and where it crossed an edge both ways, only the difference counts.
// Currents inside a lake are left out.
pub fn streams(flows: [Flow], water: Water, rain: Int) -> List<Stream> {
  var net = Map<(Square, Square), Int>()
  for flow in flows {
    if water.is_wet(flow.from) and water.is_wet(flow.to) { continue }
    net.get_or_insert((flow.from, flow.to), 0) += flow.barrels
    net.get_or_insert((flow.to, flow.from), 0) -= flow.barrels
  }

  spilled = spills(flows, water, rain)
  var found = List<Stream>()
  for (from, to), barrels in net {
    if spilled.get((from, to)) is some(spill) {
      found.push(Stream { from, to, barrels: max(spill, barrels), is_spill: true })
    } else if barrels > 2 * rain and not spilled.has((to, from)) {
      found.push(Stream { from, to, barrels, is_spill: false })
    }
  }

  found
}

// The barrels of lake water that crossed each edge, between a shore and the first fall.
fn spills(flows: [Flow], water: Water, rain: Int) -> Map<(Square, Square), Int> {
  is_wet = squares_where(square => water.is_wet(square))
  was_wet = wet_before(flows, water, rain)
  var spilled = Map<(Square, Square), Int>()
  for at, flow in flows {
    // A lake that has been let out has only the shore that it had before.
    is_leaving = is_wet[flow.from] or (was_wet[flow.from] and not was_wet[flow.to])
    if not is_leaving or is_wet[flow.to] { continue }
    steps = course(flows[at..], water)

    // Water may cut across a corner of level shore, and never leave its lake.
    if is_wet[flow.from] and way_between(flow.from, steps[steps.size - 1].to, is_wet) is not none {
      continue
    }

    for step in steps {
      spilled.get_or_insert((step.from, step.to), 0) += flow.barrels
    }
  }

  spilled
}

// Follows the first flow's water until it gets to lower ground. Dry ground passes on all that it
// has, so the next flow from a square is the one that takes it.
fn course(flows: [Flow], water: Water) -> List<Flow> {
  var steps: List<Flow> = [flows[0]]
  for flow in flows[1..] {
    last = copy steps[steps.size - 1]
    if water.ground[last.to] < water.surface[last.from] { break }
    if flow.from == last.to { steps.push(flow) }
  }

  steps
}

// Running the flows backward leaves each square with its rain, and any lake that it had.
fn wet_before(flows: [Flow], water: Water, rain: Int) -> [Bool; area] {
  var poured = squares.map(square => water.depth(square) + water.spare[square])
  for flow in flows {
    poured[flow.from] += flow.barrels
    poured[flow.to] -= flow.barrels
  }

  squares_where(square => poured[square] > rain)
}
