import random
import ./chart { Chart }
import ./grid { name, named, squares }
import ./water { block }
import ./helpers/model { slowly_settled }

// Rains on a chart, and pours some more on each square that's marked with a "~".
fn rain_on(drawing: Str, rain: Size, extra: Size = 0, facing: Direction = :north) -> Settled {
  chart = Chart(drawing)
  land = chart.land()
  var ground: [Level; area] = [0; area], poured: [Size; area] = [0; area]
  for square in squares.filter(square => land.is_inside(square)) {
    ground[square] = Level(land.height(square) * block)
    poured[square] = rain
  }

  for square in chart.marked('~') { poured[square] += extra }
  settle(ground, poured, facing)
}

fn levels(settled: Settled, names: Str) -> List<Int> {
  names.words().list().map(word => Int(settled.water.surface[named(word)]))
}

// Two pits with a saddle between them. The rim's own rain runs off outside.
const twin_pits = "5 5 5 5 5\n5 1~ 3 2 4\n5 5 5 5 5"

test "rain runs down the steepest side" {
  settled = rain_on(twin_pits, 10)
  expect levels(settled, "B2 C2 D2") == [120, 300, 210]
  expect settled.lost == 120
}

test "a full lake spills over its saddle, and gets no higher" {
  settled = rain_on(twin_pits, 10, extra: 230)
  expect levels(settled, "B2 C2 D2") == [300, 300, 260]
  expect settled.water.lakes().size == 2
}

test "two full lakes merge, and keep the barrels that don't divide evenly" {
  settled = rain_on(twin_pits, 10, extra: 302)
  expect levels(settled, "B2 C2 D2") == [310, 310, 310]
  expect settled.water.barrels() == 332 and settled.water.lakes().size == 1
}

test "the rest goes out by the notch in the rim" {
  settled = rain_on(twin_pits, 10, extra: 1000)
  water = settled.water
  expect levels(settled, "B2 C2 D2") == [400, 400, 400]
  expect settled.lost == 120 + 430
  spills = settled.flows.filter(flow => water.is_wet(flow.from) and not water.is_wet(flow.to))
  expect spills.map(flow => (name(flow.to), flow.barrels)) == [("E2", 430)]
}

test "a flat terrace drains to its nearest edge" {
  settled = rain_on("5 5 5 5 5 5 5 5\n5 1 3 3 3~ 3 2 5\n5 5 5 5 5 5 5 5", 10, extra: 5)
  expect levels(settled, "B2 G2") == [130, 235]
}

test "water doesn't leak between corners" {
  // The lower pit gets only its own rain, and that of the two squares between the pits.
  expect levels(rain_on("5 5 5 5\n5 2~ 5 5\n5 5 1 5\n5 5 5 5", 1, extra: 99), "B2 C3") == [300, 103]
}

// Which of these squares get any of the 50 barrels that are poured on the "~".
fn fed_among(drawing: Str, names: Str, facing: Direction = :north) -> Text {
  before = rain_on(drawing, 1, facing: facing).water
  after = rain_on(drawing, 1, extra: 50, facing: facing).water
  fed = names.words().list().filter(word => after.depth(named(word)) > before.depth(named(word)))
  fed.join(" ")
}

fn crossroads(north: Int, east: Int, south: Int, west: Int, facing: Direction = :north) -> Text {
  fed_among(
    "5 5 5 5 5\n5 5 {north} 5 5\n5 {west} 3~ {east} 5\n5 5 {south} 5 5\n5 5 5 5 5",
    "C2 D3 C4 B3",
    facing: facing,
  )
}

test "of equally steep sides, water takes the first of north, east, south and west" {
  expect crossroads(1, 1, 1, 1) == "C2"
  expect crossroads(2, 1, 1, 1) == "D3"
  expect crossroads(2, 2, 1, 1) == "C4"
  expect crossroads(2, 2, 2, 1) == "B3"
}

test "in a rotated crater, that order starts from the way that it faces" {
  expect Direction.all.map(way => crossroads(1, 1, 1, 1, facing: way)) == ["C2", "D3", "C4", "B3"]
  expect crossroads(1, 2, 1, 1, facing: :east) == "C4"
  expect crossroads(1, 1, 1, 2, facing: :west) == "C2"
}

test "a flat's water takes the nearer drop, and not the deeper one" {
  expect fed_among("5 5 5 5 5 5 5 5\n5 2 3 3~ 3 3 1 5\n5 5 5 5 5 5 5 5", "B2 G2") == "B2"
}

test "of equally near drops, rain takes the one nearer the flat's first square" {
  expect fed_among("5 5 5 5 5 5 5\n5 2 3 3~ 3 1 5\n5 5 5 5 5 5 5", "B2 F2") == "B2"
}

test "a lake with two equal outlets spills at the one that's nearer its deepest square" {
  wall = "7 7 7 7 7 7 7 7 7"
  west = rain_on("{wall}\n7 1 5 3 4~ 4 5 1 7\n{wall}", 1, extra: 447)
  east = rain_on("{wall}\n7 1 5 4 4~ 3 5 1 7\n{wall}", 1, extra: 447)
  expect levels(west, "B2 E2 H2") == [152, 500, 102]
  expect levels(east, "B2 E2 H2") == [102, 500, 152]
}

test "a lake halfway between two equal outlets spills east before west, until that side is full" {
  drawing = "7 7 7 7 7 7 7\n7 1 5 4~ 5 1 7\n7 7 7 7 7 7 7"
  expect levels(rain_on(drawing, 1, extra: 149), "B2 D2 F2") == [102, 500, 152]
  expect levels(rain_on(drawing, 1, extra: 549), "B2 D2 F2") == [154, 500, 500]
}

// A crater of any shape, with holes in it if a height is 0. Few heights make for many ties.
fn rough_ground(heights: [u8; 36], variety: u8) -> [Level; area] {
  var ground: [Level; area] = [0; area]
  for at, height in heights {
    blocks = if height == 255 { 0 } else { 1 + Int(height) % (2 + Int(variety) % 8) }
    ground[(at / 6 + 1) * side + at % 6 + 1] = Level(blocks * block)
  }

  ground
}

fn soak(ground: [Level; area], rain: Size) -> Settled {
  var poured: [Size; area] = [0; area]
  for square in squares.filter(square => ground[square] > 0) { poured[square] = rain }
  settle(ground, poured, :north)
}

// A slow model of endless rain: start with everything drowned, and let it leak until it stops.
fn brimful(ground: [Level; area]) -> [Level; area] {
  var surface: [Level; area] = [max_level; area]
  for _ in 0..40 {
    for square in squares {
      lowest = neighbors(square).map(next => surface[next]).min() else max_level
      surface[square] = if ground[square] == 0 { 0 } else { max(ground[square], lowest) }
    }
  }

  surface
}

test "a deluge fills every hollow to its lowest way out" (heights: [u8; 36], variety: u8) {
  ground = rough_ground(heights, variety)
  expect soak(ground, 900).water.surface == brimful(ground)
}

test "more rain never lowers a lake" (heights: [u8; 36], variety: u8, rain: u8) {
  ground = rough_ground(heights, variety)
  before = soak(ground, Size(rain) + 1).water
  var poured: [Size; area] = [0; area]
  for square in squares.filter(square => ground[square] > 0) {
    poured[square] = Size(before.depth(square) + before.spare[square] + 1)
  }

  after = settle(ground, poured, :north).water
  expect squares.all(square => after.surface[square] >= before.surface[square])
}

test "spare barrels are too few to raise their lake" (heights: [u8; 36], variety: u8, rain: u8) {
  water = soak(rough_ground(heights, variety), Size(rain) + 1).water
  for lake in water.lakes() {
    flat = flat_around(water.surface, lake[0], :north).squares
    expect flat.sum(square => water.spare[square]) < flat.size
  }
}

fn expect_the_model(ground: [Level; area], poured: [Size; area], facing: Direction) {
  settled = settle(ground, poured, facing)
  model = slowly_settled(
    ground.map(level => Int(level)),
    poured.map(barrels => Int(barrels)),
    rotations: Int(facing),
  )
  expect settled.water.surface.map(level => Int(level)) == model.surface
  expect settled.water.spare.map(barrels => Int(barrels)) == model.spare
  expect settled.lost == model.lost
}

test "an ordinary rain ends as the model says" (
  heights: [u8; 36],
  variety: u8,
  rain: u8,
  facing: Direction,
) {
  ground = rough_ground(heights, variety)
  var poured: [Size; area] = [0; area]
  for square in squares.filter(square => ground[square] > 0) { poured[square] = Size(rain) + 1 }
  expect_the_model(ground, poured, facing)
}

// A seed gives more uneven ground than generated heights do, which are mostly alike. The rim keeps
// the water in, and the springs fill some hollows and not others.
test "springs in a full-sized crater end as the model says" (seed: u64, facing: Direction) {
  var rng = random.new(seed)
  var ground: [Level; area] = [0; area], poured: [Size; area] = [0; area]
  (terraces, rain) = (2 + rng.below(5), 1 + rng.below(30))
  for y in 1..side - 1 {
    for x in 1..side - 1 {
      is_rim = min(x, y) == 1 or max(x, y) == side - 2
      blocks = if is_rim { terraces + rng.below(3) } else { 1 + rng.below(terraces) }
      ground[y * side + x] = Level(blocks * block)
      poured[y * side + x] = Size(rain + if rng.below(12) == 0 { rng.below(900) } else { 0 })
    }
  }

  expect_the_model(ground, poured, facing)
}
