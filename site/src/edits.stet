// The edits that the workshop can make to a design, and why it refuses some.
import ./crater { Rain }
import ./design { Barrels, Design, Fixture, Forecast, Mark, Plot }
import ./fleet { Boat }
import ./grid { Square, is_on_map, name }
import ./land { Height, max_height }
import ./water { block, max_level }

// What can be put on a square. Each one sets it, so going over a square again changes nothing.
pub type Paint =
  | rock(meters: Int)
  | ash(blocks: Int)
  | outside
  | water(barrels: Int)
  | house
  | boat(Boat)
  | jetty(Boat)
  | no_fixture

pub type Refusal =
  | off_the_map
  | no_room(Square)
  | bad_height(Square)
  | outside(Square)
  | not_bare(Square)
  | taken(Square, Fixture)
  | bad_barrels
  | bad_mark
  | bad_rain
  | bad_rain_count
  | bad_name

pub table reason(refusal: Refusal) -> Text {
  :off_the_map            => "The map is 10 by 10."
  :no_room(square)        => "That would push the rock at {name(square)} off the map."
  :bad_height(square)     => "{name(square)} needs at least 1 m of rock, and 9 m at most in all."
  :outside(square)        => "{name(square)} is outside the crater. Lay some rock there first."
  :not_bare(square)       => "{name(square)} has ash. A house, a boat or a jetty needs bare rock."
  :taken(square, fixture) => "{name(square)} has {fixture.label()}. Remove that first."
  :bad_barrels            => "A square starts with 0 to 99,999 barrels."
  :bad_mark               => "A mark is from 1.20 to 9.00 m, in whole centimeters."
  :bad_rain               => "A rain is from 1 to 100 cm, in whole centimeters."
  :bad_rain_count         => "A crater has 1 to 12 rains."
  :bad_name               => "A name has 1 to 40 characters."
}

// A boat or a jetty that's already on the map moves to the square.
pub fn painted(design: Design, square: Square, paint: Paint) -> Design {
  claim never panics
  claim succeeds == (is_on_map(square) and may_paint(design.plots[square], paint))
  claim if succeeds {
    result.forecast == design.forecast
      and result.facing == design.facing
      and shows(result.plots[square], paint)
  }

  // Nothing happens to any other square, except that a boat or a jetty may leave it.
  claim if succeeds {
    every other: Square {
      other == square
        or result.plots[other] == design.plots[other]
        or (shows(design.plots[other], paint)
          and paint is :boat(_) | :jetty(_)
          and result.plots[other] == Plot { ..design.plots[other], fixture: none })
    }
  }

  if not is_on_map(square) { fail Refusal.off_the_map }
  plot = design.plots[square]
  match paint {
    :rock(meters) => with_plot(design, square, piled(plot, square, meters, plot.ash))
    :ash(blocks) => {
      if blocks == 0 and plot.ash == 0 { return design }
      check_is_free(plot, square)
      with_plot(design, square, piled(plot, square, plot.rock, blocks))
    }
    :outside => {
      if plot.fixture is some(fixture) { fail Refusal.taken(square, fixture) }
      with_plot(design, square, Plot {})
    }
    :water(amount) => {
      barrels = Barrels.of(amount) else fail Refusal.bad_barrels
      if barrels > 0 and plot.rock == 0 { fail Refusal.outside(square) }
      with_plot(design, square, Plot { ..plot, barrels })
    }
    :house => with_fixture(design, square, :house)
    :boat(boat) => with_fixture(design, square, :boat(boat))
    :jetty(boat) => {
      // A new jetty's mark is a meter above its ground, if there's room.
      mark =
        design.jetty_of(boat)?.1 else Mark((plot.rock * block + block).clamp(2 * block, max_level))
      with_fixture(design, square, :jetty(boat, mark))
    }
    :no_fixture => with_plot(design, square, Plot { ..plot, fixture: none })
  }
}

// The limits, spelled out apart from the code.
spec fn may_paint(plot: Plot, paint: Paint) -> Bool {
  is_free = plot.rock >= 1 and plot.fixture is none
  match paint {
    :rock(meters) => meters >= 1 and meters + plot.ash <= 9
    :ash(blocks) => blocks == 0 or (blocks > 0 and is_free and plot.rock + blocks <= 9)
    :outside => plot.fixture is none
    :water(barrels) => barrels == 0 or (0 < barrels <= 99_999 and plot.rock >= 1)
    :house | :boat(_) | :jetty(_) => shows(plot, paint) or (is_free and plot.ash == 0)
    :no_fixture => true
  }
}

spec fn shows(plot: Plot, paint: Paint) -> Bool {
  match paint {
    :rock(meters) => plot.rock == meters
    :ash(blocks) => plot.ash == blocks
    :outside => plot.rock == 0
    :water(barrels) => plot.barrels == barrels
    :house => plot.fixture == :house
    :boat(boat) => plot.has_boat(boat)
    :jetty(boat) => plot.has_jetty(boat)
    :no_fixture => plot.fixture is none
  }
}

// `refusal` is for the last square that was left as it was.
pub data Stroked { design: Design, refusal: Refusal? = none }

// Paints each of the squares that can take it.
pub fn stroked(design: Design, stroke: [Square], paint: Paint) -> Stroked {
  var done = Stroked { design }
  for square in stroke {
    done.design = painted(done.design, square, paint) catch refusal {
      done.refusal = refusal
      continue
    }
  }

  done
}

fn piled(plot: Plot, square: Square, rock: Int, ash: Int) -> Plot {
  if not (1 <= rock <= max_height and 0 <= ash <= max_height - rock) {
    fail Refusal.bad_height(square)
  }

  Plot { ..plot, rock: Height(rock), ash: Height(ash) }
}

fn check_is_free(plot: Plot, square: Square) {
  if plot.rock == 0 { fail Refusal.outside(square) }
  if plot.fixture is some(fixture) { fail Refusal.taken(square, fixture) }
}

fn with_plot(design: Design, square: Square, plot: Plot) -> Design {
  var plots = design.plots
  plots[square] = plot
  Design { ..copy design, plots }
}

fn with_fixture(design: Design, square: Square, fixture: Fixture) -> Design {
  if design.plots[square].fixture == fixture { return design }
  check_is_free(design.plots[square], square)
  if design.plots[square].ash > 0 { fail Refusal.not_bare(square) }
  left = match fixture {
    :house => none
    :boat(boat) => design.start_of(boat)
    :jetty(boat, _) => design.jetty_of(boat)?.0
  }

  cleared = if left is some(spot) {
    with_plot(design, spot, Plot { ..design.plots[spot], fixture: none })
  } else {
    design
  }

  with_plot(cleared, square, Plot { ..design.plots[square], fixture })
}

// The level is in centimeters. A boat that has no jetty has no mark to set.
pub fn with_mark(design: Design, boat: Boat, level: Int) -> Design {
  claim never panics
  claim succeeds == (120 <= level <= 900)
  claim if succeeds { result.facing == design.facing }

  mark = Mark.of(level) else fail Refusal.bad_mark
  (square, _) = design.jetty_of(boat) else return design
  with_plot(design, square, Plot { ..design.plots[square], fixture: :jetty(boat, mark) })
}

pub fn with_rains(design: Design, amounts: [Int]) -> Design {
  claim never panics
  claim succeeds == (1 <= amounts.size <= 12 and every amount in amounts { 1 <= amount <= 100 })
  claim if succeeds { result.facing == design.facing }

  var rains = List<Rain>()
  for amount in amounts { rains.push(Rain.of(amount) else fail Refusal.bad_rain) }
  Design { ..design, forecast: Forecast.of(rains) else fail Refusal.bad_rain_count }
}
