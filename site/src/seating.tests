import ./rules/game { Game, Seed }

test "everyone has a place of their own, beside their party" (seed: Seed) {
  members = Game(seed, :lighthouse).house.members
  all = places(members)
  expect all.map(place => place.seat).sorted() == all_seats()
  parties = all.map(place => Int(members[place.seat].loves))
  expect parties == parties.sorted()
  for at, one in all {
    for other in all[..at] {
      expect (one.spot.x() - other.spot.x()).hypot(one.spot.y() - other.spot.y()) > 70.0
    }
  }
}
