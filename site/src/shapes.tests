// How far a point is outside the patch, which is 0 or less if it's inside.
fn overhang(patch: Patch, right: F64, down: F64) -> F64 {
  max((right - patch.right).abs(), (down - patch.down).abs()) - patch.size / 2.0
}

test "from above, both roofs are inside the room for the houses" {
  house = each(large_house, small_house)
  expect overhang(room_for_houses, house.right, house.down) + house.size * roof_spread / 2.0 <= 0.0
}

test "from above, a boat is within a twentieth of a square of its room, however it leans" {
  angle = each(-rocking, 0.0, rocking, heel)
  for (x, y) in mast + mainsail + jib + hull + stripe {
    right = mooring_from_above.right + (F64(x) * angle.cos() - F64(y) * angle.sin()) / 100.0
    down = mooring_from_above.down + (F64(x) * angle.sin() + F64(y) * angle.cos()) / 100.0
    expect overhang(room_for_a_boat, right, down) < 0.05
  }
}
