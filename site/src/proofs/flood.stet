// The lemmas behind flood.stet's claims.
part of flood

// Ground that's lower than where the water went can only be under a lake that's at least that high.
proof fn the_steepest_way_is_lowest(
  flow: Flow,
  ground: [Level; area],
  surface: [Level; area],
  poured: [Size; area],
  so_far: [Flow],
) {
  require is_at_rest(ground, surface)
    and is_steepest(surface, Step { from: flow.from, to: flow.to })
  require every square: Square {
    ground[square] + held(square, poured, so_far) >= surface[square]
  }

  claim takes_lowest_way(flow, ground, poured, so_far)

  prove every way: List<Square> {
    if is_lower_way(way, flow, ground) {
      every at in 0..way.size { surface[way[at]] >= ground[flow.to] }
    }
  }
}
