// The puzzles, from the easiest to the hardest. chart.stet and crater.stet explain the signs.
import ./crater { Crater }

pub const craters: List<Crater> = [
  first_notch,
  leak,
  two_harbors,
  spillway,
  canal,
  watershed,
  lock,
  staircase,
  moat,
  caldera,
]

const first_notch = Crater(
  "The First Notch",
  story: "One block of ash holds back the high tarn. Move it aside to float the boat, and to fill the harbor to the level on the jetty’s flag.",
  chart: """
    .   5   5   5   5   .   .
    5   5   2   2   5   5   .
    5   2   2   2   4   5   4
    4   4   4*  4   3   3V  4
    4   2   1a  1   2   3V  4
    3   2   1   1   1A  2   3
    .   3   3   2   3   3   .
    """,
  marks: [200],
  lakes: [("C2", 920)],
  forecast: [5, 5],
  solution: "C4-D4",
)

const leak = Crater(
  "The Leak",
  story: "This lake drains through a gap in the rim, and will never lift the boat off its ledge.",
  chart: """
    .   .   5   5   5   5   .
    .   5   4   4V  4V  5   5
    5   4   2a  2   3   3   4
    4   2   1   1   2   2A  4
    4   2   1   1   1   2   4
    3   3   1   1   3*  3   3
    .   3   3   2   3   3   .
    """,
  marks: [230],
  lakes: [("C4", 650)],
  forecast: [10, 20, 20, 10],
  solution: "E6-E7 E7-D7",
)

const two_harbors = Crater(
  "Two Harbors",
  story: "Two jetties want two levels, and one lake can have only one. Cut it in half.",
  chart: """
    .   .   5   5   5   5   5   .   .
    .   5   4   4   5   4   4   5   .
    5   4   3   3   5   3   3V  4   4
    4   3   1a  1   4*  2   1   3V  4
    4   2   1   1   1   1   1   1B  2
    4   2A  1   1   4*  1b  1   2   3
    .   3   3   3   4   3   3   3   .
    """,
  marks: [240, 200],
  lakes: [("C5", 1000)],
  forecast: [15, 20, 15, 15],
  solution: "E4-E5 E6-E5",
)

const spillway = Crater(
  "The Spillway",
  story: "Both lakes are rising, and the village is next. Give each of them a way out.",
  chart: """
    .   5   6   6   6   6   5   .
    5   5   3   3   3   3   5   5
    5   3   3a  3   3   3A  5   5
    5   5   5   5*  5   5   4   4
    4   3   2   2   2   3V  4   4
    4   2b  1   1   2   3V  4   4
    4   2   1   1B  2   2   4*  3
    .   4   4   4** 4   4   3   .
    """,
  marks: [400, 200],
  lakes: [("C2", 700), ("C6", 1000)],
  forecast: [10, 10, 10, 10, 10],
  solution: "D8-E8 D8-C8 D4-E4",
)

const canal = Crater(
  "The Canal",
  story: "The boat is in the wrong lake. Dig it a way through, and then mind the level.",
  chart: """
    .   5   5   5   .   .   .   .
    5   5   2   5   5   5   4   .
    5   2a  2   4   4   3V  4   4
    4   2   2   3** 3*  2   3V  4
    4   4   2   4   4   1   2   4
    .   4   4   4   2   1   1A  3
    .   .   3   3   2   1   2   3*
    .   .   .   3   3   3   3   .
    """,
  marks: [200],
  lakes: [("C3", 400)],
  forecast: [10, 10, 20, 20, 10],
  solution: "D4-D3 E4-E3 H7-H6",
)

const watershed = Crater(
  "The Watershed",
  story: "All the rain on the heights comes down one gully. You decide which lake gets it.",
  chart: """
    .   .   8   8   8   8   8   .   .
    .   8   7   6   6   6   7   8   .
    7   7   6   5   5   5   6   7   7
    6   6   6   6   4   6   6   6   6
    5   4   3   4*  4*  3   3   4   5
    5   2   3   4   5*  4   2   2b  4
    4   1a  1   4   4V  4   2   2   4
    4   1   1A  2V  4   3V  2B  2   4
    .   3   3   3   3   4   4*  3   .
    """,
  marks: [200, 270],
  forecast: [5, 5, 10, 5],
  solution: "E5-F5 E6-F6 F5-G5",
)

const lock = Crater(
  "The Lock",
  story: "The boat needs high water, and its jetty needs low. They needn’t have it on the same day.",
  chart: """
    .   6   6   6   6   6   .   .
    6   6   3   3   3   6   5   .
    6   3   3   3   3   5   5   4
    5   5   5*  5   5   4   3V  4
    5   3   2a  2   3   3   3V  4
    4   2   2   1   1   1   2   3
    4   3   2   1A  1   1   3   3
    .   3   3   3   2   3   4*  .
    """,
  marks: [200],
  lakes: [("C2", 1150), ("D6", 300)],
  forecast: [5, 5, 5, 5, 5, 5],
  solution: "G8-F8 F8-E8 C4-C3 E8-F8",
)

const staircase = Crater(
  "The Staircase",
  story: "Three lakes lie one above another, and only the highest has any water to give.",
  chart: """
    .   7   7   7   7   7   .   .
    7   7   4a  4   4   7   6   .
    6   4   4   4   4A  6   6   5
    6   6   6*  6   6   5   5   5
    5   5   2b  2   3   4V  4V  4
    5   3   2   2B  4*  3   3V  4
    .   4   4*  4   4   2c  2   3
    .   3   2   1   1C  2   3*  3
    .   .   3   3   3   2   3   .
    """,
  marks: [500, 300, 250],
  lakes: [("C2", 1150)],
  forecast: [5, 5, 5, 5, 5, 5],
  solution: "C4-C3 E6-E5 G8-F8 F8-F9",
)

const moat = Crater(
  "The Moat",
  story: "Each boat has to go round the village, and there’s hardly enough water for one.",
  chart: """
    .   .   5   5   5   5   5   .   .
    .   5   4   2   2b  2   4   5   .
    5   4   2   2   4   2   2   4   5
    5   2A  2   4   4V  4   3*  4   5
    4   2   3   4   5   4   2   2   4
    4   2   3*  3V  3V  3   1   1B  3*
    4   3   2   2   2   1   1   3   3
    .   4   3   2a  2   1   3*  3   .
    .   .   3   3   3   3   3   .   .
    """,
  marks: [240, 200],
  lakes: [("D2", 650), ("G6", 300)],
  forecast: [10, 10, 10, 10, 10, 10],
  solution: "C6-C5 I6-I5 C5-B5 G4-G3",
)

const caldera = Crater(
  "The Caldera",
  story: "Join, flood, drain and divide. You’ll need all that you’ve learned, in the right order.",
  chart: """
    .   .   7   7   7   7   7   6   .   .
    .   7   7   4   4   4   6   6   6   .
    7   6   4   4c  4   4C  6*  4   5   5
    6   6   6*  6   6   6   5   3   4   5
    5   4   3   4   4V  4   3   2a  3   5
    5   3   2   2   4V  4*  2   2b  3   4
    5   2A  2   2   2   2   2   2   4*  4
    4   3   2   3   4   4   3*  3   3V  4
    .   4   4   4   3   1   1   1B  2   3
    .   .   .   3   3   3   2   3   3   .
    """,
  marks: [250, 200, 500],
  lakes: [("D2", 1330), ("C6", 100)],
  forecast: [5, 10, 5, 10, 10, 10, 10],
  solution: "G8-G9 G9-G10 C4-C3 G10-F10 F6-F7",
)
