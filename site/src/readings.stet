// What the panel says about the boats and the village.
import ./boats { is_afloat, is_on_mark }
import ./game { Game }
import ./grid { neighbors }
import ./words { meters }

// The level of the lake at a boat's jetty.
pub fn shore(game: Game, boat: Int) -> Int? {
  jetty = game.crater.voyages[boat].jetty
  if game.water.is_wet(jetty) { game.water.surface[jetty] } else { none }
}

pub fn shore_reading(game: Game, boat: Int) -> Text {
  if shore(game, boat) is some(level) { "{meters(level)} m" } else { "dry" }
}

pub fn boat_report(game: Game, boat: Int) -> Text {
  if game.is_home(boat) { "Home" } else { "{whereabouts(game, boat)} · {shortfall(game, boat)}" }
}

fn whereabouts(game: Game, boat: Int) -> Str {
  if not is_afloat(game.water, game.boats[boat]) { return "Aground" }
  if game.boats[boat] == game.crater.voyages[boat].jetty { return "At its jetty" }

  // Boats sail only after a rain, so one that hasn't sailed by then has no way through.
  if game.moves.is_empty() { "Adrift" } else { "Cut off" }
}

fn shortfall(game: Game, boat: Int) -> Text {
  level = shore(game, boat) else return "jetty is dry"
  mark = game.crater.voyages[boat].mark
  if is_on_mark(level, mark) { return "on the mark" }
  if level < mark { "{mark - level} cm too low" } else { "{level - mark} cm too high" }
}

pub fn village_report(game: Game) -> Text {
  if game.outcome() == :flooded { return "Flooded" }
  water = game.water
  clearances = game.crater.village.flat_map(
    house => neighbors(house)
      .filter(next => water.is_wet(next))
      .map(next => water.ground[house] - water.surface[next])
  )
  if clearances.min() is some(least) { "Dry, {least} cm above the lake" } else { "Dry" }
}
