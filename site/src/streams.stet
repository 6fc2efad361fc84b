// Picks out the flows that are worth drawing.
import ./grid { Square }
import ./water { Flow, Water }

// Water that crossed an edge both ways counts only for the difference. Currents inside a lake are
// left out, and so is any runoff of no more than `trickle` barrels, but a lake's spill never is.
pub fn streams(flows: [Flow], water: Water, trickle: Int) -> List<Flow> {
  var net = Map<(Square, Square), Int>()
  for flow in flows {
    if water.is_wet(flow.from) and water.is_wet(flow.to) { continue }
    net.get_or_insert((flow.from, flow.to), 0) += flow.barrels
    net.get_or_insert((flow.to, flow.from), 0) -= flow.barrels
  }

  var found = List<Flow>()
  for (from, to), barrels in net {
    least = if water.is_wet(from) { 0 } else { trickle }
    if barrels > least { found.push(Flow { from, to, barrels: Size(barrels) }) }
  }

  found
}
