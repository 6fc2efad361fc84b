// Why a made crater can't be played yet.
import ./design { Design }
import ./fleet { Boat }
import ./game { Game, is_legal }
import ./grid { Square, name, neighbors, squares, squares_where }
import ./land { Land, Move }
import ./reach { patches, spread }
import ./words { listed }

pub type Fault =
  | pieces(cut_off: List<Square>)
  | holes(List<Square>)
  | no_boat
  | no_jetty(Boat, Square)
  | lone_jetty(Boat, Square)
  | wet_houses(List<Square>)
  | no_first_move

pub fn Fault.reason(self) -> Text {
  match self {
    :pieces(cut_off) => "The crater is in several pieces. No ground leads to {listed(cut_off)}."
    :holes(holes) => "There’s a hole at {listed(holes)}."
    :no_boat => "There’s no boat."
    :no_jetty(boat, start) => "{boat.label}, at {name(start)}, has no jetty."
    :lone_jetty(boat, jetty) => "{boat.label}’s jetty, at {name(jetty)}, has no boat."
    :wet_houses(houses) => "The village starts under water at {listed(houses)}."
    :no_first_move => "There’s no first move. Some ash has to have a square to go to."
  }
}

pub fn faults_of(design: Design) -> List<Fault> {
  claim never panics

  // Nobody is let into a game that's over already, or in which they can't move.
  claim if result.is_empty() {
    any move: Move { is_legal(Game(design.crater()), move) }
  }

  start = Game(design.crater())
  var found = List<Fault>()
  cut_off = cut_off_from_the_most(start.land)
  if not cut_off.is_empty() { found.push(:pieces(cut_off)) }
  holes = holes_in(start.land)
  if not holes.is_empty() { found.push(:holes(holes)) }
  if Boat.all.all(boat => design.start_of(boat) is none) { found.push(:no_boat) }
  found.append(Boat.all.filter_map(boat => missing_partner(design, boat)))
  wet = start.crater.village.filter(house => start.water.is_wet(house))
  if not wet.is_empty() { found.push(:wet_houses(wet)) }
  if not has_first_move(design) { found.push(:no_first_move) }
  found
}

// The squares that aren't in the largest piece.
fn cut_off_from_the_most(land: Land) -> List<Square> {
  pieces = patches(squares_where(square => land.is_inside(square)))
  largest = pieces.min_by(piece => -piece.size) else return []
  squares.filter(square => land.is_inside(square) and not largest.has(square))
}

// The margin is open air all round, so its corner can reach whatever can reach the map's edge.
fn holes_in(land: Land) -> List<Square> {
  open_air = spread([0], squares_where(square => not land.is_inside(square)))
  squares.filter(square => not land.is_inside(square) and not open_air.has[square])
}

fn missing_partner(design: Design, boat: Boat) -> Fault? {
  match (design.start_of(boat), design.jetty_of(boat)) {
    (some(start), none) => :no_jetty(boat, start)
    (none, some((jetty, _))) => :lone_jetty(boat, jetty)
    else => none
  }
}

// The game can't be asked, since it allows no move once a house is wet or if there's no boat, and
// those are reasons of their own.
fn has_first_move(design: Design) -> Bool {
  land = design.land()
  squares.any(
    from => neighbors(from)
      .any(to => land.allows(Move { from, to }) and design.plots[to].fixture is none)
  )
}
