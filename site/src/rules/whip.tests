import ./house { House, no_deal }
import ./samples { farmer }

test "the whip suggests only offers that change a vote, best first" {
  var members = List.filled(seat_count, Member { ..farmer(), loves: :mills, dislikes: :books })
  members[1] = farmer()
  members[2] = Member { ..farmer(), favors: 1 }
  members[3] = Member { ..farmer(), favors: 1, limit: 4 }
  members[4] = Member { ..farmer(), favors: 3, limit: 2, wish: none }
  motion = Motion { helps: :mills, hurts: :farms, burden: 0 }
  division = Division { business: :work(:viaduct), motion, house: House(members), deal: no_deal() }

  expect leads(division) == [
    Lead { seat: 3, offer: Offer { favor: true }, from: :no, to: :aye },
    Lead { seat: 2, offer: Offer { favor: true, project: true }, from: :no, to: :aye, cost: 3 },
    Lead { seat: 2, offer: Offer { favor: true }, from: :no, to: :abstain },
  ]
}
