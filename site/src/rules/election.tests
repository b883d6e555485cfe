import random
import ./members { Footing }
import ./samples { farmer }

fn debtors(footing: Footing) -> House {
  House(List.filled(seat_count, Member { ..farmer(), footing, favors: 2, wish: none }))
}

test "the defeated take their favors with them, and the rest want something new" {
  var house = debtors(:shaky), rng = random.new(1)
  defeats = hold(edit house, edit rng)
  expect 0 < defeats.size < 40
  expect (house.lapsed, house.owed()) == (2 * defeats.size, 80 - 2 * defeats.size)
  expect house.members.count(member => member.name != "Ada Furrow") == defeats.size
  expect house.members.all(member => member.wish is not none)
}

test "members lose as often as their cards say" {
  footing = each(Footing.safe, Footing.shaky, Footing.perilous)
  var rng = random.new(1), losses = 0
  for _ in 0..100 {
    var house = debtors(footing)
    losses += hold(edit house, edit rng).size
  }

  expect (losses / 40 - footing.risk).abs() <= 2
}

test "steadying one member never costs anyone their seat" (seed: u16, steadied: Seat) {
  var house = debtors(:perilous), rng = random.new(seed)
  var members = copy house.members
  members[steadied].footing = :safe
  var other_house = House(members), other_rng = random.new(seed)

  lost = hold(edit house, edit rng).map(defeat => defeat.seat)
  lost_anyway = hold(edit other_house, edit other_rng).map(defeat => defeat.seat)
  expect lost_anyway.filter(seat => seat != steadied) == lost.filter(seat => seat != steadied)
  expect lost.has(steadied) or not lost_anyway.has(steadied)
}

test "the newcomers are all different people, and every risk is drawn afresh" {
  var house = debtors(:shaky), rng = random.new(each(1..=20))
  newcomers = hold(edit house, edit rng).map(defeat => house.members[defeat.seat])
  names = newcomers.flat_map(member => member.name.words().list())
  expect Set.of(names).size == 2 * newcomers.size
  returned = house.members.filter(member => member.name == "Ada Furrow")
  expect Set.of(returned.map(member => member.footing)).size > 1
}
