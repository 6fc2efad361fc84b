import ./game { Game }
import ./grid { Square, squares, squares_where }
import ./land { Land }
import ./reach { spread }
import ./water { Water }
import ./helpers/games { modeled_turn }
import ./helpers/model { slowly_settled }

test "every crater is won by its solution, and no sooner" {
  crater = craters[each(0..craters.size)]
  var game = Game(crater)
  for move in crater.solution {
    expect game.outcome() == :playing
    game = game.after(move) else panic("the solution has a move that isn't allowed")
  }

  expect game.outcome() == :won
}

test "houses, boats and jetties stand on rock, so they can't be undermined" {
  game = Game(craters[each(0..craters.size)])
  expect not squares.any(square => game.is_occupied(square) and game.land.ash[square] > 0)
}

// The proofs count water as over the rim once it's on any square that has no rock.
test "no crater has a hole in its floor" {
  land = craters[each(0..craters.size)].land
  is_outside = squares_where(square => not land.is_inside(square))
  expect spread([0], is_outside).has == is_outside
}

test "a crater starts with its lakes and a centimeter of drizzle, as the model says" {
  crater = craters[each(0..craters.size)]
  ground = squares.map(square => 100 * (crater.land.rock[square] + crater.land.ash[square]))
  var poured = ground.map(level => min(level, 1))
  for (square, barrels) in crater.lakes { poured[square] += barrels }
  model = slowly_settled(ground, poured)
  game = Game(crater)
  expect game.water.surface.map(level => Int(level)) == model.surface
  expect game.fallen == poured.sum() - model.lost
}

test "there's always a move to make, until the game is over" (pick: u8, choices: [u8; 7]) {
  var game = Game(craters[Int(pick) % craters.size])
  for choice in choices {
    if game.outcome() != :playing { break }
    moves = game.allowed_moves()
    expect not moves.is_empty()
    game = game.after(moves[Int(choice) % moves.size]) else panic("not allowed")
  }

  expect game.outcome() != :playing
}

test "each turn of a game leaves the water that the model says" (pick: u8, choices: [u8; 7]) {
  var game = Game(craters[Int(pick) % craters.size])
  for turn, choice in choices {
    if game.outcome() != :playing { break }
    moves = game.allowed_moves()
    move = moves[Int(choice) % moves.size]
    model = modeled_turn(game, move, game.crater.forecast[turn])
    next = game.after(move) else panic("not allowed")
    expect next.water.surface.map(level => Int(level)) == model.surface
    expect next.lost == game.lost + model.lost
    game = next
  }
}

// Tries every run of allowed moves, a turn at a time. Games that differ only in how they got there
// have the same future, so just one of them goes on.
fn fewest_moves_to_win(crater: Crater, limit: Int) -> Int? {
  var games: List<Game> = [Game(crater)]
  if games[0].outcome() == :won { return 0 }
  for turn in 1..=limit {
    var seen = Set<(Land, Water, List<Square>)>(), coming = List<Game>()
    for game in games {
      for move in game.allowed_moves() {
        next = game.after(move) else panic("not allowed")
        if next.outcome() == :won { return turn }
        if turn < limit and seen.add((next.land, next.water, next.boats)) { coming.push(next) }
      }
    }

    games = coming
  }

  none
}

// The page says "It can be done in" par, and gives a star for it.
test "no crater can be won in fewer moves than its par" {
  set_time_limit(120s)
  crater = craters[each(0..craters.size)]
  expect fewest_moves_to_win(crater, crater.par() - 1) is none
}

test "the search would notice a par that's too generous" {
  crater = craters[each(0..7)]
  expect fewest_moves_to_win(crater, crater.par() + 1) == crater.par()
}

// Scores are saved by name, so two craters with one name would share a star.
expect Set.of(craters.map(crater => crater.name)).size == craters.size
