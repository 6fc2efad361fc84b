// The boats' names and colors.

pub table Boat | label: Str | color: Int {
  poppy        | "Poppy"    | 0xff7a66
  saffron      | "Saffron"  | 0xffd24d
  heather      | "Heather"  | 0xd6a8ff
}
