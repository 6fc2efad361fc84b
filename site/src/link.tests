import ./bookmark { Bookmark }
import ./craters { craters }
import ./design { Fixture, design_of }
import ./grid { Direction, named }
import ./helpers/games { moves }
import ./helpers/samples { basin, ponds, with_paint }

const slow = Made { name: "Ponds", design: ponds, win: moves("C2-C1 B3-B2") }
const quick = Made { ..slow, win: moves("C2-B2") }

test "a link holds the crater and its win, and none of the sender's score or game" {
  played = Made { ..slow, best: 2, bookmark: Bookmark { moves: moves("C2-C1"), played: 1 } }
  expect receive(pack(played), Map()) == Arrival { id: none, made: slow }
}

test "each of the ten can be sent, under any name" {
  crater = craters[each(0..craters.size)]
  made = Made { name: "Æsa & <b>Bo</b> #1 100%", design: design_of(crater), win: crater.solution }
  expect unpack(pack(made)) == made
}

test "the largest crater's link is short enough for a chat" {
  made = Made { name: Name("🌋".repeat(40)), design: basin, win: moves("E5-F5 F5-E5 ".repeat(4)) }
  expect unpack(pack(made)) == made and pack(made).size < 1500
}

test "a crater that's there already keeps its game and score, and takes the shorter par" {
  mine = Made { ..slow, best: 2, bookmark: Bookmark { moves: moves("C2-C1"), played: 1 } }
  var kept = Map<Text, Made>()
  kept["renamed"] = Made { ..slow, name: "ponds" }
  kept["edited"] = Made { name: "Ponds", design: with_paint(ponds, "A1", :rock(6)) }
  expect receive(pack(quick), kept) == Arrival { id: none, made: quick }

  improved = Made { ..mine, win: quick.win }
  kept["mine"] = each(mine, improved, Made { ..mine, win: [] })
  expect receive(pack(quick), kept) == Arrival { id: "mine", made: improved }
  kept["mine"] = improved
  expect receive(pack(slow), kept) == Arrival { id: "mine", made: improved }
}

test "a link that's cut short anywhere, or has any letter wrong, is refused" {
  link = pack(slow)
  for at in 0..link.size {
    other = if link[at] == 'A' { "B" } else { "A" }
    expect unpack(link[..at]) is none and unpack("{link[..at]}{other}{link[at + 1..]}") is none
  }
}

test "a link whose moves don't win is refused" {
  expect unpack(pack(Made { ..slow, win: moves(each("", "C2-C1", "C2-D2", "C2-B2 B3-A3")) }))
    is none
}

// A parcel with none of the limits, as a forger would write it.
data LoosePlot { rock: Int, ash: Int, barrels: Int, fixture: Fixture? }
data LooseDesign { plots: List<LoosePlot>, forecast: List<Int>, facing: Direction }
data LooseParcel { name: Text, design: LooseDesign, win: List<Move> }
LooseParcel is Bytes

// Ponds' link, with one thing changed and a checksum that's right.
pub fn forged(change: Str) -> Text {
  var parcel = bytes.try_decode<LooseParcel>(bytes.encode(Parcel {
    name: "Ponds",
    design: ponds,
    win: quick.win,
  })) else panic("the layouts differ")

  edit plots = parcel.design.plots
  match change {
    "nothing" => {}
    "10 m high" => plots[named("A1")].rock = 10
    "10 m with ash" => plots[named("A1")].ash = 5
    "B2 outside" => plots[named("B2")].rock = 0
    "a hole" => for name in ["F4", "G3", "G4", "G5", "H3", "H5", "I3", "I4", "I5"] {
      plots[named(name)].rock = 1
    }
    "two pieces" => plots[named("J10")].rock = 1
    "in the margin" => plots[named("A0")].rock = 5
    "a missing square" => plots.truncate(143)
    "a house on ash" => plots[named("B3")].fixture = :house
    "a house outside" => plots[named("J10")].fixture = :house
    "a wet house" => plots[named("B2")].fixture = :house
    "a boat twice" => plots[named("F3")].fixture = :boat(:poppy)
    "a jetty twice" => plots[named("F3")].fixture = :jetty(:poppy, 200)
    "a lone boat" => plots[named("F3")].fixture = :boat(:heather)
    "too much water" => plots[named("A1")].barrels = 100_000
    "13 rains" => parcel.design.forecast = List.filled(13, 5)
    "a rain of 101" => parcel.design.forecast[2] = 101
    "no name" => parcel.name = ""
    "a long name" => parcel.name = "x".repeat(41)
    else => panic("no such change")
  }

  seal(bytes.encode(parcel))
}

expect unpack(forged("nothing")) == quick

test "a link that breaks a rule is refused, even if its moves would win" {
  change = each(
    "10 m high",
    "10 m with ash",
    "B2 outside",
    "a hole",
    "two pieces",
    "in the margin",
    "a missing square",
    "a house on ash",
    "a house outside",
    "a wet house",
    "a boat twice",
    "a jetty twice",
    "a lone boat",
    "too much water",
    "13 rains",
    "a rain of 101",
    "no name",
    "a long name",
  )
  expect unpack(forged(change)) is none
}

test "no damage under the checksum makes a link panic" (damage: [(u16, u8)]) {
  var parcel = bytes.encode(Parcel { name: "Ponds", design: ponds, win: slow.win })
  for (at, byte) in damage[..min(damage.size, 2)] { parcel[Int(at) % parcel.size] = byte }
  if unpack(seal(parcel)) is some(made) { expect made.crater().has_par() }
}

// Ponds' link, as the page gave it out before craters could be rotated.
const older_link = """
  goersbgbyd4wEll9AoPfMP4-rsBFUG9uZHOCVCC5VriQBHdYr3AN0VnZ4AAAAOAAAADgAAAA4AAAAOAAAADgAAAA4AAAAOAA
  AADgAAAA4AAAAOAAAADgAAAA4AAAAOAFAADgBQAA4AUAAOAFAADgBQAA4AUAAOAAAADgAAAA4AAAAOAAAADgAAAA4AAAAOAF
  AADgAgAYyOADAQDBTJrAPwkBAADCtwnAPwkYyAEAAOACAADgAAAA4AAAAOAAAADgAAAA4AAAAOAAAADgBQAA4AMBAOAFAADA
  oEkDAADgBQAA4AUAAOAAAADgAAAA4AAAAOAAAADgAAAA4AAAAOAAAADgAAAA4AAAAOAAAADgAAAA4AAAAOAAAADgAAAA4AAA
  AOAAAADgAAAA4AAAAOAAAADgAAAA4AAAAOAAAADgAAAA4AAAAOAAAADgAAAA4AAAAOAAAADgAAAA4AAAAOAAAADgAAAA4AAA
  AOAAAADgAAAA4AAAAOAAAADgAAAA4AAAAOAAAADgAAAA4AAAAOAAAADgAAAA4AAAAOAAAADgAAAA4AAAAOAAAADgAAAA4AAA
  AOAAAADgAAAA4AAAAOAAAADgAAAA4AAAAOAAAADgAAAA4AAAAOAAAADgAAAA4AAAAOAAAADgAAAA4AAAAOAAAADgAAAA4AAA
  AOAAAADgAAAA4AAAAOAAAADgAAAA4AAAAOAAAADgAAAA4AAAAOAAAADgAAAA4AAAAOAAAADgAAAA4AAAAOAAAADgAAAA4AAA
  AOAAAADgAAAA4AAAAOAAAADgAAAA4AAAAOAAAADgAAAA4AAAAOAAAADgAAAA4AAAAOAAAADgAAAAQwUFBaICYQq4FQ8YGxga
  GCY
  """

expect unpack(older_link.replace("\n", "")) == slow
