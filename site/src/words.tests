import ./helpers/games { previewing }

// What the page says while the last of these moves is being previewed.
fn advice_for(crater: Int, moves: Str) -> Text { advice(previewing(crater, moves), none) }

// The Leak's forecast is 10, 20, 20 and 10.
test advice_for {
  1, "E6-F6"                   => "This is the flood after 10 cm of rain."
  1, "E6-F6 F6-G6"             => "This is the flood after 20 cm of rain."
  1, "E6-F6 F6-G6 G6-G5 G5-G4" => "This is the last rain, and it doesn’t bring every boat home."
  1, "E6-E7 E7-D7"             => "This brings every boat home."
  3, "D4-E4 E4-D4 D4-C4"       => "This floods the village!"
}
