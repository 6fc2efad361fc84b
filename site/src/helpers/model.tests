// A slow model of where the water goes, to say what's right in an ordinary rain.
//
// It follows README.md, and shares no code with the game, so that a slip can't change both. It has
// no queue and no flows: water jumps to where it's going, and a lake rises a centimeter at a time.

const width = 12

// `rotations` counts the quarter turns that the crater has been given.
pub data Model {
  ground: List<Int>,
  surface: List<Int>,
  spare: List<Int>,
  lost: Int,
  rotations: Int,
  spills: List<Spill> = [],
}

// A lake's water left its flat at `drop`, and fell to `foot`.
pub data Spill { drop: Int, foot: Int }

pub fn slowly_settled(ground: [Int], poured: [Int], rotations: Int = 0) -> Model {
  var model = Model { ground, surface: ground, spare: ground.map(_ => 0), lost: 0, rotations }
  var running: List<Int> = poured
  loop {
    waiting = List.filled_by(ground.size, at => at).filter(at => ground[at] > 0 and running[at] > 0)
    source = waiting.min_by(at => (-model.surface[at], model.before_rotating(at))) else break
    flat =
      model.routes_from(source).map((at, route) => (route.size, route, at)).sorted().map(it => it.2)
    drops = flat.filter(at => model.surface[model.lowest_beside(at)] < model.surface[at])
    if drops.is_empty() {
      model.fill(flat, edit running)
    } else {
      model.drain(flat, drops, edit running)
    }
  }

  model.lost = running.sum()
  model
}

// The row and column that a square had at first.
fn Model.before_rotating(self, at: Int) -> (Int, Int) {
  var place = (at / width, at % width)
  for _ in 0..@rotations { place = (width - 1 - place.1, place.0) }
  place
}

// What were north, east, south and west at first. A crater's margin keeps these on the map.
fn Model.beside(self, at: Int) -> List<Int> {
  around: List<Int> = [at - width, at + 1, at + width, at - 1]
  around[@rotations..] + around[..@rotations]
}

fn Model.lowest_beside(self, at: Int) -> Int {
  @beside(at).min_by(next => @surface[next]) else panic("there are always four")
}

// The best route to each square of a flat, with a digit for each direction that it takes. The
// shorter of two routes is better, and then the one that comes first in a dictionary.
fn Model.routes_from(self, source: Int) -> Map<Int, Text> {
  var routes = Map<Int, Text>()
  routes[source] = ""
  loop {
    before = copy routes
    for at, route in before {
      for direction, next in @beside(at) {
        if @surface[next] != @surface[source] { continue }
        longer = "{route}{direction}"
        if routes.get(next) is some(best) and (best.size, best) <= (longer.size, longer) {
          continue
        }

        routes[next] = longer
      }
    }

    if routes == before { return routes }
  }
}

fn Model.drain(edit self, flat: [Int], drops: [Int], edit running: List<Int>) {
  for at in flat {
    if running[at] == 0 { continue }
    routes = @routes_from(at)
    nearest = drops.min_by(drop => routes[drop].size) else panic("there's a drop")
    foot = @lowest_beside(nearest)
    running[foot] += replace(edit running[at], 0)
    if @surface[at] > @ground[at] { @spills.push(Spill { drop: nearest, foot }) }
  }
}

fn Model.fill(edit self, flat: [Int], edit running: List<Int>) {
  var pool = 0
  for at in flat {
    pool += replace(edit running[at], 0) + replace(edit @spare[at], 0)
  }

  deepest = flat.min_by(at => @ground[at]) else panic("a flat has a square")
  shore = flat.flat_map(at => @beside(at)).filter(at => not flat.has(at))
  while pool >= flat.size {
    pool -= flat.size
    for at in flat { @surface[at] += 1 }
    if shore.any(at => @surface[at] == @surface[deepest]) {
      running[deepest] = pool
      return
    }
  }

  @spare[deepest] = pool
}
