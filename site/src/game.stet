// A turn of the game: one block moves, the rain falls, and the boats sail if they can.
import ./boats { can_sail, channel, is_afloat, is_on_mark }
import ./crater { Crater, Rain, max_rain }
import ./flood { max_barrels, settle }
import ./grid { Square, are_adjacent, area, neighbors }
import ./land { Land, Move }
import ./water { Flow, Level, Water, block, gain, in_lakes, is_natural, take_lowest_ways }

pub type Outcome = playing | won | flooded | out_of_rain

// `fallen` counts every barrel that has entered the crater, including those that were there at the
// start, and `lost` those that have gone over the outer rim. `flows` are from the latest rain.
pub type Game {
  pub readonly crater: Frozen<Crater>,
  pub readonly land: Land,
  pub readonly water: Water,
  pub readonly flows: List<Flow>,
  pub readonly boats: List<Square>,
  pub readonly moves: List<Move>,
  pub readonly fallen: Int,
  pub readonly lost: Int,
}
  claim @fallen == in_lakes(@water) + @lost
  claim every square: Square { @water.ground[square] == @land.height(square) * block }
  claim @boats.size == @crater.voyages.size
  claim every flow in @flows { is_natural(flow, @water.ground, @water.surface) }
  claim @moves.size <= @crater.forecast.size and @land.is_sound()
  // All the rain that's still to come can be counted too.
  claim @lost >= 0
    and @fallen + (@crater.forecast.size - @moves.size) * max_rain * area <= max_barrels
  // However long the game goes on, no rock moves, no ash is made or lost, and nothing is buried.
  claim @land.rock == @crater.land.rock and @land.ash.sum() == @crater.land.ash.sum()
  claim every house in @crater.village { @land.ash[house] <= @crater.land.ash[house] }
  claim every boat, voyage in @crater.voyages {
    (@boats[boat] == voyage.start or @boats[boat] == voyage.jetty)
      and @land.ash[@boats[boat]] <= @crater.land.ash[@boats[boat]]
      and @land.ash[voyage.jetty] <= @crater.land.ash[voyage.jetty]
  }

// Its land is sound, and all the water that it will ever get can be counted.
pub fn can_start(crater: Crater) -> Bool {
  poured = crater.lakes.sum(lake => i128(lake.1))
  rain = (1 + i128(crater.forecast.size) * max_rain) * area
  crater.land.is_sound() and poured + rain <= max_barrels
}

// A centimeter of drizzle has already fallen, which leaves a puddle to show each hollow.
pub fn Game.new(crater: Crater) -> Game {
  require can_start(crater)
  claim never panics
  claim result.crater == Frozen.of(crater) and result.land == crater.land
  claim result.moves.is_empty() and result.lost == 0
  claim every boat, voyage in crater.voyages { result.boats[boat] == voyage.start }

  var poured = shower(crater.land, 1)
  for at, (square, barrels) in crater.lakes {
    invariant poured.sum() <= area + crater.lakes[..at].sum(lake => i128(lake.1))

    poured[square] += barrels
  }

  water = settle(ground_of(crater.land), poured, crater.facing).water
  Game {
    crater: Frozen.of(crater),
    land: crater.land,
    water,
    flows: [],
    boats: crater.voyages.map(voyage => voyage.start),
    moves: [],
    fallen: water.barrels(),
    lost: 0,
  }
}

pub fn Game.outcome(self) -> Outcome {
  claim (result == :flooded) == any house in @crater.village { @water.depth(house) > 0 }
  claim (result == :won)
    == (result != :flooded and every boat, voyage in @crater.voyages {
      @boats[boat] == voyage.jetty
        and @water.depth(voyage.jetty) >= 20
        and -5 <= @water.surface[voyage.jetty] - voyage.mark <= 5
    })

  claim (result == :playing)
    == (result != :flooded and result != :won and @moves.size < @crater.forecast.size)

  if @crater.village.any(house => @water.is_wet(house)) { return :flooded }
  if @are_all_home() { return :won }
  if @moves.size < @crater.forecast.size { :playing } else { :out_of_rain }
}

// A boat is home while it floats at its jetty, with the lake at the mark.
pub fn Game.is_home(self, boat: Int) -> Bool {
  voyage = @crater.voyages[boat]
  @boats[boat] == voyage.jetty
    and is_afloat(@water, voyage.jetty)
    and is_on_mark(@water.surface[voyage.jetty], voyage.mark)
}

fn Game.are_all_home(self) -> Bool {
  for boat in 0..@boats.size {
    if not @is_home(boat) { return false }
  }

  true
}

// Whether a house, a jetty or a boat is there.
pub fn Game.is_occupied(self, square: Square) -> Bool {
  @crater.village.has(square)
    or @boats.has(square)
    or @crater.voyages.any(voyage => voyage.jetty == square)
}

pub fn Game.allows(self, move: Move) -> Bool {
  claim result == is_legal(self, move)

  @outcome() == :playing and @land.allows(move) and not @is_occupied(move.to)
}

// The rule for a move. It's spelled out apart from the code, so that a slip there can't change it.
pub spec fn is_legal(game: Game, move: Move) -> Bool {
  game.outcome() == :playing
    and game.land.ash[move.from] >= 1
    and are_adjacent(move.from, move.to)
    and game.land.rock[move.to] >= 1
    and game.land.rock[move.to] + game.land.ash[move.to] + 1 <= 9
    and (every house in game.crater.village { house != move.to })
    and (every boat in game.boats { boat != move.to })
    and every voyage in game.crater.voyages { voyage.jetty != move.to }
}

// The squares that a square's top block may be dropped on.
pub fn Game.drops_from(self, from: Square) -> List<Square> {
  claim every to: Square { result.has(to) == is_legal(self, Move { from, to }) }

  neighbors(from).filter(to => @allows(Move { from, to }))
}

pub fn Game.can_lift(self, square: Square) -> Bool {
  claim result == any to: Square { is_legal(self, Move { from: square, to }) }

  @land.ash[square] > 0 and not @drops_from(square).is_empty()
}

pub fn Game.allowed_moves(self) -> List<Move> {
  claim every move: Move { result.has(move) == is_legal(self, move) }

  var moves = List<Move>()
  for from in 0..area {
    invariant every move: Move {
      moves.has(move) == (move.from < from and is_legal(self, move))
    }

    moves.append(@drops_from(from).map(to => Move { from, to }))
  }

  moves
}

// The game after a move and its rain, or none if the move isn't allowed.
pub fn Game.after(self, move: Move) -> Game? {
  claim terminates
  claim never panics
  claim (result is not none) == is_legal(self, move)
  claim if result is some(next) {
    next.crater == @crater
      and next.land == @land.after(move)
      and next.moves == @moves + [move]
      and next.fallen
        == @fallen + @crater.forecast[@moves.size] * @land.rock.count(rock => rock > 0)
  }

  // Each square has what it had, and the rain, and whatever the flows brought or took.
  claim if result is some(next) {
    every square: Square {
      if @land.is_inside(square) {
        next.water.depth(square) + next.water.spare[square]
          == @water.depth(square)
            + @water.spare[square]
            + @crater.forecast[@moves.size]
            + next.flows.sum(flow => gain(flow, square))
      }
    }
  }

  // At no moment of the turn does water pass up a lower way, whatever becomes of its lake.
  claim if result is some(next) {
    take_lowest_ways(
      next.flows,
      next.water.ground,
      with_lakes(shower(next.land, @crater.forecast[@moves.size]), @water),
    )
  }

  // A boat sails to its jetty if the new water lets it, and otherwise stays where it was.
  claim if result is some(next) {
    every boat, voyage in @crater.voyages {
      next.boats[boat]
        == if can_sail(next.water, @boats[boat], voyage.jetty) {
          voyage.jetty
        } else {
          @boats[boat]
        }
    }
  }

  // Water that has left never comes back, and no house, boat or jetty is buried.
  claim if result is some(next) {
    next.lost >= @lost
      and (every house in @crater.village { next.land.ash[house] <= @land.ash[house] })
      and (every boat in @boats { next.land.ash[boat] <= @land.ash[boat] })
      and every voyage in @crater.voyages { next.land.ash[voyage.jetty] <= @land.ash[voyage.jetty] }
  }

  if not @allows(move) { return none }
  land = @land.after(move)
  rain = shower(land, @crater.forecast[@moves.size])
  prove in_lakes(@water) >= 0
  prove @fallen + max_rain * area <= max_barrels
  prove 0 <= rain.sum() <= max_rain * area
  prove rain.sum() + in_lakes(@water) <= max_barrels
  settled = settle(ground_of(land), with_lakes(rain, @water), @crater.facing)
  prove in_lakes(settled.water) >= 0
  Game {
    crater: @crater,
    land,
    water: settled.water,
    flows: settled.flows,
    boats: @boats_after_sailing(settled.water),
    moves: copy @moves + [move],
    fallen: @fallen + rain.sum(),
    lost: @lost + settled.lost,
  }
}

fn Game.boats_after_sailing(self, water: Water) -> List<Square> {
  List.filled_by(@boats.size, boat => {
    jetty = @crater.voyages[boat].jetty
    if channel(water, @boats[boat], jetty) is none { @boats[boat] } else { jetty }
  })
}

fn ground_of(land: Land) -> [Level; area] {
  require land.is_sound()
  claim every square: Square { result[square] == land.height(square) * block }

  var ground: [Level; area] = [0; area]
  for square in 0..area { ground[square] = Level(land.height(square) * block) }
  ground
}

// The barrels that a rain puts on each square.
fn shower(land: Land, rain: Rain) -> [Size; area] {
  claim every square: Square {
    result[square] == if land.is_inside(square) { rain } else { 0 }
  }

  claim result.sum() == rain * land.rock.count(rock => rock > 0)
  claim result.sum() <= max_rain * area
  claim never panics

  var poured: [Size; area] = [0; area]
  for square in 0..area {
    invariant poured.sum() == rain * land.rock[..square].count(rock => rock > 0)

    if land.is_inside(square) { poured[square] = rain }
  }

  poured
}

// A move can split a lake or breach it, so each square's water is poured afresh along with its
// rain.
fn with_lakes(rain: [Size; area], water: Water) -> [Size; area] {
  proved require rain.sum() + in_lakes(water) <= max_barrels
  claim never panics
  claim result.sum() == rain.sum() + in_lakes(water)
  claim every square: Square {
    result[square] == rain[square] + water.depth(square) + water.spare[square]
  }

  var poured = rain
  for square in 0..area { poured[square] += water.depth(square) + water.spare[square] }

  poured
}
