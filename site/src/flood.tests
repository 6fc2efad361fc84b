import ./chart { Chart }
import ./grid { name, named, side, squares }
import ./water { block }

// Rains on a chart, and pours some more on each square that's marked with a "~".
fn rain_on(drawing: Str, rain: Size, extra: Size = 0) -> Settled {
  chart = Chart(drawing)
  land = chart.land()
  var ground: [Level; area] = [0; area], poured: [Size; area] = [0; area]
  for square in squares.filter(square => land.is_inside(square)) {
    ground[square] = Level(land.height(square) * block)
    poured[square] = rain
  }

  for square in chart.marked('~') { poured[square] += extra }
  settle(ground, poured)
}

fn levels(settled: Settled, names: Str) -> List<Int> {
  names.words().list().map(word => Int(settled.water.surface[named(word)]))
}

// Two pits with a saddle between them. The rim's own rain runs off outside.
const twin_pits = "5 5 5 5 5\n5 1~ 3 2 4\n5 5 5 5 5"

test "rain runs down the steepest side" {
  settled = rain_on(twin_pits, 10)
  expect levels(settled, "B2 C2 D2") == [120, 300, 210]
  expect settled.lost == 120
}

test "a full lake spills over its saddle, and gets no higher" {
  settled = rain_on(twin_pits, 10, extra: 230)
  expect levels(settled, "B2 C2 D2") == [300, 300, 260]
  expect settled.water.lakes().size == 2
}

test "two full lakes merge, and keep the barrels that don't divide evenly" {
  settled = rain_on(twin_pits, 10, extra: 302)
  expect levels(settled, "B2 C2 D2") == [310, 310, 310]
  expect settled.water.barrels() == 332 and settled.water.lakes().size == 1
}

test "the rest goes out by the notch in the rim" {
  settled = rain_on(twin_pits, 10, extra: 1000)
  water = settled.water
  expect levels(settled, "B2 C2 D2") == [400, 400, 400]
  expect settled.lost == 120 + 430
  spills = settled.flows.filter(flow => water.is_wet(flow.from) and not water.is_wet(flow.to))
  expect spills.map(flow => (name(flow.to), flow.barrels)) == [("E2", 430)]
}

test "a flat terrace drains to its nearest edge" {
  settled = rain_on("5 5 5 5 5 5 5 5\n5 1 3 3 3~ 3 2 5\n5 5 5 5 5 5 5 5", 10, extra: 5)
  expect levels(settled, "B2 G2") == [130, 235]
}

test "water doesn't leak between corners" {
  // The lower pit gets only its own rain, and that of the two squares between the pits.
  expect levels(rain_on("5 5 5 5\n5 2~ 5 5\n5 5 1 5\n5 5 5 5", 1, extra: 99), "B2 C3") == [300, 103]
}

// A crater of any shape, with holes in it if a height is 0. Few heights make for many ties.
fn rough_ground(heights: [u8; 36], variety: u8) -> [Level; area] {
  var ground: [Level; area] = [0; area]
  for at, height in heights {
    blocks = if height == 255 { 0 } else { 1 + Int(height) % (2 + Int(variety) % 8) }
    ground[(at / 6 + 1) * side + at % 6 + 1] = Level(blocks * block)
  }

  ground
}

fn soak(ground: [Level; area], rain: Size) -> Settled {
  var poured: [Size; area] = [0; area]
  for square in squares.filter(square => ground[square] > 0) { poured[square] = rain }
  settle(ground, poured)
}

// A slow model of endless rain: start with everything drowned, and let it leak until it stops.
fn brimful(ground: [Level; area]) -> [Level; area] {
  var surface: [Level; area] = [max_level; area]
  for _ in 0..40 {
    for square in squares {
      lowest = neighbors(square).map(next => surface[next]).min() else max_level
      surface[square] = if ground[square] == 0 { 0 } else { max(ground[square], lowest) }
    }
  }

  surface
}

test "a deluge fills every hollow to its lowest way out" (heights: [u8; 36], variety: u8) {
  ground = rough_ground(heights, variety)
  expect soak(ground, 900).water.surface == brimful(ground)
}

test "more rain never lowers a lake" (heights: [u8; 36], variety: u8, rain: u8) {
  ground = rough_ground(heights, variety)
  before = soak(ground, Size(rain) + 1).water
  var poured: [Size; area] = [0; area]
  for square in squares.filter(square => ground[square] > 0) {
    poured[square] = Size(before.depth(square) + before.spare[square] + 1)
  }

  after = settle(ground, poured).water
  expect squares.all(square => after.surface[square] >= before.surface[square])
}

test "spare barrels are too few to raise their lake" (heights: [u8; 36], variety: u8, rain: u8) {
  water = soak(rough_ground(heights, variety), Size(rain) + 1).water
  for lake in water.lakes() {
    flat = flat_around(water.surface, lake[0]).squares
    expect flat.sum(square => water.spare[square]) < flat.size
  }
}
