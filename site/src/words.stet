// The figures and sentences that the page shows.
import ./crater { Crater }
import ./design { Plot }
import ./game { Game, Outcome }
import ./grid { Square, name }
import ./session { Session }
import ./water { block }

pub fn meters(level: Int) -> Text { "{level / block}.{(level % block).zero_pad(2)}" }

expect meters(305) == "3.05"

type Meters = Decimal(2)

// Reads a level that someone has typed in meters. Some phones offer a comma in place of the point.
pub fn centimeters(typed: Str) -> Int? { Meters.read(typed.trim().replace(",", "."))?.units }

expect centimeters("2") == 200 and centimeters("1,2") == 120 and centimeters("1.195") is none

// Reads what someone has typed, such as "5,000".
pub fn whole_number(typed: Str) -> Int? {
  number = try typed.trim().replace(",", "").to_int()
  if typed.has(',') and typed.trim() != number.with_commas() { none } else { number }
}

expect whole_number(" 5,000") == 5000 and whole_number("1,5") is none and whole_number("") is none

pub fn par_label(crater: Crater) -> Text {
  if crater.has_par() { "Par {crater.par()}" } else { "No par yet" }
}

// Some squares, such as "D2 and E2". A long list is cut short.
pub fn listed(squares: [Square]) -> Text {
  var names = squares.map(name)
  if names.size > 4 { names = names[..3] + ["{names.size - 3} more"] }
  last = names.pop() else return ""
  if names.is_empty() { last } else { "{names.join(", ")} and {last}" }
}

// What to do next, or what the previewed move would do.
pub fn advice(session: Session, cursor: Square?) -> Text {
  game = session.game
  if game.outcome() != :playing { return verdict(game.outcome()) }
  if session.preview is some(preview) { return prospect(preview.game) }
  if session.held is not none {
    return "Choose a square next to it, and see what the rain will do."
  }

  if cursor is some(square) { return describe(game, square) }
  "Lift one of the pale blocks of ash."
}

table verdict(outcome: Outcome) -> Str {
  :playing     => ""
  :won         => "Every boat is home."
  :flooded     => "The village is flooded."
  :out_of_rain => "The rains are over."
}

fn prospect(coming: Game) -> Text {
  match coming.outcome() {
    :playing =>
      "This is the flood after {coming.crater.forecast[coming.moves.size - 1]} cm of rain."
    :won => "This brings every boat home."
    :flooded => "This floods the village!"
    :out_of_rain => "This is the last rain, and it doesn’t bring every boat home."
  }
}

fn describe(game: Game, square: Square) -> Text {
  ash = game.land.ash[square]
  ground = if ash > 0 {
    ash.with_noun("block of ash", "blocks of ash")
  } else {
    fixture(game, square)
  }

  depth = game.water.depth(square)
  water = if depth > 0 { ", under {depth} cm of water" } else { "" }
  "{name(square)}: {ground}, {game.land.height(square)} m up{water}."
}

fn fixture(game: Game, square: Square) -> Text {
  if game.crater.village.has(square) { return "the village" }
  voyages = game.crater.voyages
  if voyages.first_where(voyage => voyage.jetty == square) is some(voyage) {
    return "{voyage.boat.label}’s jetty"
  }

  if game.boats.find(square) is some(boat) { voyages[boat].boat.label } else { "solid rock" }
}

// What has been set on a square in the workshop.
pub fn describe_plot(plot: Plot, square: Square, depth: Int) -> Text {
  if plot.rock == 0 { return "{name(square)} is outside the crater." }
  var parts: List<Text> = ["{plot.rock} m of rock"]
  if plot.ash > 0 {
    parts.push(plot.ash.with_noun("block of ash", "blocks of ash"))
  }

  if plot.fixture is some(standing) { parts.push(standing.label()) }
  if plot.barrels > 0 {
    parts.push("{plot.barrels.with_noun("barrel", "barrels")} poured")
  }

  if depth > 0 { parts.push("under {depth} cm of water") }
  "{name(square)}: {parts.join(", ")}."
}

// How a game that's over went.
pub fn epilogue(game: Game) -> Text {
  moves = game.moves.size.with_noun("move", "moves")
  par = game.crater.par()
  match game.outcome() {
    :won if game.moves.size <= par => "★ Solved in {moves}, which makes par."
    :won => "Solved in {moves}. It can be done in {par}."
    :flooded => "The water reached the village."
    :out_of_rain | :playing => "The rain ran out before every boat was home."
  }
}
