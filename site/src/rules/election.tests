import random
import ./members { Footing }
import ./samples { farmer }

fn debtors(footing: Footing) -> House {
  House(List.filled(seat_count, Member { ..farmer(), footing, favors: 2, wish: none }))
}

test "the defeated take their favors with them, and the rest want something new" {
  var house = debtors(:shaky), rng = random.new(1)
  defeats = hold(edit house, edit rng)
  expect 0 < defeats.size < 40
  expect (house.lapsed, house.owed()) == (2 * defeats.size, 80 - 2 * defeats.size)
  expect house.members.count(member => member.name != "Ada Furrow") == defeats.size
  expect house.members.all(member => member.wish is not none)
}

test "members lose as often as their cards say" {
  footing = each(Footing.safe, Footing.shaky, Footing.perilous)
  var rng = random.new(1), losses = 0
  for _ in 0..100 {
    var house = debtors(footing)
    losses += hold(edit house, edit rng).size
  }

  expect (losses / 40 - footing.risk).abs() <= 2
}
