// All that can be set in a made crater, apart from its name. The types hold the workshop's limits,
// so nothing that's read from a link or from storage can break them.
//
// A crater can be written in only one way here, so two designs are equal just when their settings
// are.
import ./crater { Crater, Rain, Voyage }
import ./fleet { Boat }
import ./game { can_start }
import ./grid { Direction, Square, area, is_on_map, squares }
import ./land { Height, Land, Move, max_height }
import ./water { max_level }

pub const max_starting_barrels = 99_999
pub const lowest_mark = 120
pub const max_rains = 12

pub type Barrels = Int where 0 <= it <= max_starting_barrels
pub type Mark = Int where lowest_mark <= it <= max_level
pub type Forecast = List<Rain> where 1 <= it.size <= max_rains

pub type Fixture = house | boat(Boat) | jetty(Boat, Mark)

pub fn Fixture.label(self) -> Text {
  match self {
    :house => "a house"
    :boat(boat) => boat.label
    :jetty(boat, _) => "{boat.label}’s jetty"
  }
}

// What's on one square. It's outside the crater if it has no rock.
pub data Plot { rock: Height = 0, ash: Height = 0, barrels: Barrels = 0, fixture: Fixture? = none }
  where rock + ash <= max_height
    and (rock > 0 or (ash == 0 and barrels == 0))
    and (fixture is none or (rock > 0 and ash == 0))

pub fn Plot.has_boat(self, boat: Boat) -> Bool { @fixture == :boat(boat) }

pub fn Plot.has_jetty(self, boat: Boat) -> Bool {
  @fixture is some(:jetty(owner, _)) and owner == boat
}

// `facing` is the crater's rotation, as the way that its own north points, and has that name in
// saves and links. The water settles its ties from there, so that a rotated crater plays as it did.
pub data Design { plots: [Plot; area], forecast: Forecast, facing: Direction = :north }
  where squares.all(square => is_on_map(square) or plots[square].rock == 0)
    and Boat.all.all(boat => plots.count(plot => plot.has_boat(boat)) <= 1)
    and Boat.all.all(boat => plots.count(plot => plot.has_jetty(boat)) <= 1)

pub const blank = Design { plots: [Plot {}; area], forecast: [10] }

pub fn Design.is_empty(self) -> Bool { @plots.all(plot => plot.rock == 0) }

pub fn Design.land(self) -> Land {
  claim every square: Square {
    result.rock[square] == @plots[square].rock and result.ash[square] == @plots[square].ash
  }

  claim result.is_sound()

  var land = Land { rock: [0; area], ash: [0; area] }
  for square in 0..area {
    land.rock[square] = @plots[square].rock
    land.ash[square] = @plots[square].ash
  }

  land
}

pub fn Design.start_of(self, boat: Boat) -> Square? {
  claim every square: Square { @plots[square].has_boat(boat) == (result == square) }

  squares.first_where(square => @plots[square].has_boat(boat))
}

pub fn Design.jetty_of(self, boat: Boat) -> (Square, Mark)? {
  claim every square: Square { @plots[square].has_jetty(boat) == (result?.0 == square) }
  claim if result is some((square, mark)) { @plots[square].fixture == :jetty(boat, mark) }

  for square in 0..area {
    if @plots[square].fixture is some(:jetty(owner, mark)) and owner == boat {
      return (square, mark)
    }
  }

  none
}

// A boat or a jetty that has no partner is left out.
pub fn Design.crater(self, name: Str = "", solution: [Move] = []) -> Crater {
  claim can_start(result)
  claim every square: Square {
    result.village.has(square) == (@plots[square].fixture == :house)
  }

  claim every voyage in result.voyages {
    @plots[voyage.start].fixture == :boat(voyage.boat)
      and @plots[voyage.jetty].fixture is some(:jetty(boat, mark))
      and (boat, mark) == (voyage.boat, voyage.mark)
  }

  Crater {
    name,
    story: "",
    land: @land(),
    village: squares.filter(square => @plots[square].fixture == :house),
    voyages: Boat.all.filter_map(boat => {
      (jetty, mark) = try @jetty_of(boat)
      Voyage { boat, start: try @start_of(boat), jetty, mark }
    }),
    lakes: squares.map(square => (square, Size(@plots[square].barrels))),
    forecast: @forecast,
    facing: @facing,
    solution,
  }
}

// This is for craters that are written in the source, so one that breaks a limit is a bug.
pub fn design_of(crater: Crater) -> Design {
  var plots = [Plot {}; area]
  for square in 0..area {
    plots[square] = Plot { rock: crater.land.rock[square], ash: crater.land.ash[square] }
  }

  for (square, barrels) in crater.lakes {
    plots[square].barrels = Barrels(plots[square].barrels + barrels)
  }

  for house in crater.village { plots[house].fixture = :house }
  for voyage in crater.voyages {
    plots[voyage.start].fixture = :boat(voyage.boat)
    plots[voyage.jetty].fixture = :jetty(voyage.boat, Mark(voyage.mark))
  }

  Design { plots, forecast: Forecast(crater.forecast), facing: crater.facing }
}
