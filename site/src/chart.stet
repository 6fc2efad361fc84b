// Reads a crater that's drawn as text, with a word for each square.
//
// A word is the square's height, or "." if it's outside the crater. Each "*" after the height makes
// one more of its top blocks ash. Any other sign marks the square, so "3V" can be found by "V".
import ./grid { Square, area, side }
import ./land { Height, Land }

pub type Chart { words: Map<Square, Text> }

// Charts are written in the source, so a mistake in one is a bug.
pub fn Chart.new(drawing: Str) -> Chart {
  var words = Map<Square, Text>()
  for row, line in drawing.lines() {
    for column, word in line.words().list() {
      if max(row, column) >= side - 2 { panic("the chart leaves no margin") }
      if word != "." { words[Square((row + 1) * side + column + 1)] = word }
    }
  }

  Chart { words }
}

pub fn Chart.land(self) -> Land {
  var land = Land { rock: [0; area], ash: [0; area] }
  for square, word in @words {
    height = Int(word[0].to_digit(10) else panic("a square has no height"))
    ash = word.bytes.count(sign => sign == '*')
    if ash >= height { panic("a square has no rock") }
    land.rock[square] = Height(height - ash)
    land.ash[square] = Height(ash)
  }

  land
}

pub fn Chart.marked(self, sign: u8) -> List<Square> {
  @words.keys().filter(square => @words[square].has(sign))
}
