import ./game { Seed }
import ./great_work { promises }
import ./house { House, no_deal }
import ./samples { farmer, game_with }
import ./voting { Tally }

test "the whip suggests only offers that change a vote, best first" {
  var members = List.filled(seat_count, Member { ..farmer(), loves: :mills, dislikes: :books })
  members[1] = farmer()
  members[2] = Member { ..farmer(), favors: 1 }
  members[3] = Member { ..farmer(), favors: 1, limit: 4 }
  members[4] = Member { ..farmer(), favors: 3, limit: 2, wish: none }
  motion = Motion { helps: :mills, hurts: :farms, burden: 0 }
  division = Division { business: :work(:viaduct), motion, house: House(members), deal: no_deal() }

  expect leads(division) == [
    Lead { seat: 3, means: :favor, from: :no, to: :aye },
    Lead { seat: 2, means: :both, from: :no, to: :aye, cost: 3 },
    Lead { seat: 2, means: :favor, from: :no, to: :abstain },
  ]
}

test "the whip allows for the mood, in its leads and in the favors that it calls" {
  // The Harbor Drainage Bill cheers the farmers, so they score −4, and a limit of 4 buys an
  // abstention.
  var game =
    game_with(House(List.filled(seat_count, Member { ..farmer(), favors: 1, limit: 4 })), 0)
  game.call_vote()
  game.proceed()
  expect promises(game).favors_called() == 0
  game.bring_up_work()
  expect game.forecast().tally() == Tally { ayes: 0, abstentions: 40, noes: 0 }
  expect leads(game.forecast()).count(lead => lead.means == :favor) == 40
}

test "taking a lead leaves its part of the list as it was" (seed: Seed, pick: u8) {
  var game =
    game_with(House(Game(seed, :viaduct).house.members.map(it => Member { ..it, favors: 1 })), 99)
  before = leads(game.forecast())
  lead = before[pick % before.size]
  game.make_offer(lead.seat, lead.toggled(game.deal))
  expect lead.is_taken(game.deal)
  expect leads(game.forecast()).filter(it => it.means == lead.means)
    == before.filter(it => it.means == lead.means)
}

test "the leads allow for a pledge that's on offer, and leave it there" {
  // This farmer scores −3 on the Mechanical Hens, so with a pledge either half of the pair is
  // enough.
  var game = game_with(House(List.filled(seat_count, Member { ..farmer(), favors: 1 })), 99)
  game.move_bill(:hens, 0)
  game.make_offer(0, Offer { pledge: :marshes })
  found = leads(game.forecast()).filter(lead => lead.seat == 0)
  expect found == [
    Lead { seat: 0, means: :favor, from: :no, to: :aye },
    Lead { seat: 0, means: :project, from: :no, to: :aye, cost: 3 },
  ]
  expect found[0].toggled(game.deal) == Offer { favor: true, pledge: :marshes }
}
