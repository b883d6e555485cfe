import ./members { Favors }
import ./samples { farmer }

fn house_of_farmers() -> House { House(List.filled(seat_count, farmer())) }

test "a favor can be redeemed once" {
  var house = house_of_farmers(), deal = no_deal()
  deal[7].favor = true
  expect not house.can_honor(deal)

  house.oblige(7)
  expect house.can_honor(deal)
  house.redeem(deal)
  expect not house.can_honor(deal)
  expect (house.earned, house.redeemed, house.owed()) == (1, 1, 0)
}

test "nobody owes more than three favors" {
  var house = house_of_farmers()
  for _ in 0..5 { house.oblige(0) }
  expect (house.earned, house.members[0].favors) == (3, 3)
}

test "a project is built once, earns a favor and steadies the seat" {
  var house = house_of_farmers(), deal = no_deal()
  deal[3].project = true
  deal[4].project = true
  expect house.cost_of(deal) == 6

  house.build_project(3)
  expect house.members[3] == Member { ..farmer(), wish: none, favors: 1, footing: :shaky }
  expect not house.can_honor(deal)
}

test "a successor inherits no debts" {
  var house = house_of_farmers()
  for seat in [5, 5, 6] { house.oblige(seat) }
  house.unseat(5, Member { ..farmer(), name: "Bea Newby", favors: 1 })
  expect house.members[5].name == "Bea Newby"
  expect (house.members[5].favors, house.lapsed, house.owed()) == (0, 2, 1)
}

test "a sponsor who owes three favors already isn't counted as a prize" {
  members = List.filled_by(seat_count, seat => Member { ..farmer(), favors: Favors(seat % 4) })
  expect House(members).favors_from([0, 2, 3, 7]) == 2
}
