// The terraces: columns of rock, some with loose blocks of ash on top.
import json { Json }
import ./grid { Square, are_adjacent, area }

pub const max_height = 9

// A number of blocks. Each block is one meter high.
pub type Height = Int where 0 <= it <= max_height

pub data Move { from: Square, to: Square }
Move is Json

// A square with no rock is outside the crater.
pub data Land { rock: [Height; area], ash: [Height; area] }

pub fn Land.height(self, square: Square) -> Int { @rock[square] + @ash[square] }

pub fn Land.is_inside(self, square: Square) -> Bool { @rock[square] > 0 }

// Ash lies only on rock, nothing tops the highest terrace, and the map's corner is open air.
pub fn Land.is_sound(self) -> Bool {
  claim result
    == (@rock[0] == 0 and every square: Square {
      @rock[square] + @ash[square] <= 9 and (@rock[square] > 0 or @ash[square] == 0)
    })

  for square in 0..area {
    if @height(square) > max_height or (@ash[square] > 0 and not @is_inside(square)) {
      return false
    }
  }

  not @is_inside(0)
}

pub fn Land.allows(self, move: Move) -> Bool {
  @ash[move.from] > 0
    and are_adjacent(move.from, move.to)
    and @is_inside(move.to)
    and @height(move.to) < max_height
}

pub fn Land.after(self, move: Move) -> Land {
  require @allows(move)
  claim result.rock == @rock and result.ash.sum() == @ash.sum()
  claim result.ash[move.from] == @ash[move.from] - 1 and result.ash[move.to] == @ash[move.to] + 1
  claim every square: Square {
    square == move.from or square == move.to or result.ash[square] == @ash[square]
  }

  var ash = @ash
  ash[move.from] -= 1
  ash[move.to] += 1
  Land { rock: @rock, ash }
}
