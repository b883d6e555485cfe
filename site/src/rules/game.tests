import ./members { Footing, Member }
import ./samples { farmer }
import ./voting { Tally }

// Seats 0 to 18 are farmers. The other 21 are millers, who each owe two favors.
fn divided_game(treasury: Int = 10) -> Game {
  miller = Member { ..farmer(), loves: :mills, likes: :books, dislikes: :fairs, favors: 2 }
  house = House(List.filled(19, farmer()) + List.filled(21, miller))
  bills: List<Bill> = [:sheep, :hens, :fog, :lunch]
  paper = bills.map(bill => Proposal { bill, sponsors: [0, 1] })
  Game { seed: 1, work: :viaduct, house, paper, deal: no_deal(), treasury }
}

test "a bill that passes pays the treasury, builds its projects and earns favors" {
  var game = divided_game()
  expect game.forecast().tally() == Tally { ayes: 19, abstentions: 0, noes: 21 }
  game.make_offer(20, Offer { favor: true })
  game.make_offer(21, Offer { project: true })
  expect game.forecast().tally() == Tally { ayes: 20, abstentions: 1, noes: 19 }

  game.call_vote()
  expect game.treasury == 10 + 5 - 3
  expect [0, 1, 2, 20, 21, 22].map(seat => game.house.members[seat].favors) == [1, 1, 0, 1, 3, 2]
  expect game.house.members[21].wish is none
  expect game.mood == Mood { cheered: :farms, sore: :mills }
}

test "a tied bill falls, which wastes its favors but not its crowns" {
  var game = divided_game()
  game.make_offer(20, Offer { favor: true })
  game.make_offer(0, Offer { project: true })
  game.call_vote()
  expect (game.treasury, game.house.redeemed, game.house.owed()) == (10, 1, 41)
  expect game.house.members[0] == farmer() and game.mood is none
}

test "an offer that can't be kept is refused" {
  var game = divided_game(treasury: 5)
  expect game.refusal(0, Offer { favor: true }) == :no_favor_owed
  game.make_offer(0, Offer { project: true })
  expect game.refusal(1, Offer { project: true }) == :too_dear

  game = divided_game(treasury: 99)
  for seat in 0..3 { game.make_offer(seat, Offer { project: true }) }
  expect game.refusal(3, Offer { project: true }) == :too_many_projects
  expect game.refusal(2, Offer {}) is none
}

test "a deal lasts only while its bill has the floor" {
  var game = divided_game()
  game.make_offer(20, Offer { favor: true })
  game.move_bill(:lunch, 1)
  expect game.deal[20].favor
  game.move_bill(:fog, 0)
  expect game.paper.map(proposal => proposal.bill) == [:fog, :sheep, :lunch, :hens]
  expect game.deal == no_deal()
}

// The great work has the floor, and a favor and a project on the Sheep Bill are set aside.
fn sounding_game(treasury: Int) -> Game {
  var game = divided_game(treasury: treasury)
  game.make_offer(20, Offer { favor: true, project: true })
  game.move_work(true)
  game
}

test "offers that are set aside come back with their bill, and the great work's don't" {
  var game = sounding_game(3)
  expect game.deal == no_deal()

  // The three crowns aren't tied up, so they can be offered to someone else.
  game.make_offer(21, Offer { favor: true, project: true })
  game.move_bill(:lunch, 1)
  expect game.deal[21].project

  if each(true, false) { game.move_work(false) } else { game.move_bill(:sheep, 0) }
  expect game.deal[20] == Offer { favor: true, project: true } and game.deal[21] == Offer {}
  game.move_work(true)
  expect game.deal == no_deal()
}

test "offers that are set aside are dropped once another bill has come to first place" {
  var game = sounding_game(3)
  (bill, place) = each((Bill.sheep, Size(1)), (Bill.hens, Size(0)))
  game.move_bill(bill, place)
  game.move_bill(:sheep, 0)
  expect game == divided_game(treasury: 3)
}

test "a vote on the great work drops the offers that were set aside, and spends none of them" {
  var game = sounding_game(Work.viaduct.cost)
  game.make_offer(21, Offer { favor: true })
  game.call_vote()
  game.proceed()
  expect game.paper[0].bill == :sheep and game.deal == no_deal()
  expect (game.house.members[20].favors, game.house.members[21].favors) == (2, 1)
  expect game.treasury == Work.viaduct.cost
}

test "calling a vote twice holds it once" {
  var game = divided_game()
  game.call_vote()
  after_one = game
  game.call_vote()
  expect game == after_one
}

test "a session has three votes, and its mood doesn't outlast it" {
  var game = divided_game()
  game.move_bill(:hens, 2)
  for _ in 0..3 {
    game.proceed()
    game.call_vote()
  }

  expect game.session == 1 and game.mood is not none
  game.proceed()
  expect (game.session, game.votes_left, game.paper.size) == (2, 3, 4)
  expect game.mood is none
}

test "elections follow sessions 2, 4 and 6, and the eighth session is the last" {
  var game = Game(1, :viaduct), elections = List<Int>(), votes = 0
  while game.stage is not :stuck {
    if game.stage is :election(_) { elections.push(game.session) }
    if game.stage is :debate { votes += 1 }
    game.call_vote()
    game.proceed()
  }

  expect elections == [2, 4, 6] and votes == 24
}

test "the great work can't be put to the vote until it and its projects are paid for" {
  var game = divided_game(treasury: Work.viaduct.cost + 2)
  game.move_work(true)
  game.make_offer(20, Offer { project: true })
  expect game.shortfall() == 1
  game.call_vote()
  expect game.stage is :debate
}

test "the great work falls without favors, and can be tried again with them" {
  var game = divided_game(treasury: Work.viaduct.cost)
  game.move_work(true)
  game.call_vote()
  game.proceed()
  expect (game.stage, game.votes_left, game.paper.size) == (:debate, 2, 4)

  game.move_work(true)
  for seat in 20..40 { game.make_offer(seat, Offer { favor: true }) }
  game.call_vote()
  game.proceed()
  expect (game.stage, game.treasury) == (:retired, 0)
}

test "the mood counts on the great work's vote, in every session" {
  mood = Mood { cheered: :mills, sore: :books }
  var game = Game { ..divided_game(treasury: 90), session: Session(each(1..=8)), mood }
  game.move_work(true)

  // A miller scores 2 for mills and 1 for the mood, less the 2 that everyone holds against it.
  expect game.forecast().tally() == Tally { ayes: 21, abstentions: 0, noes: 19 }
  game.call_vote()
  expect game.is_work_passed()
}

// The seats that are lost at the election after this session.
fn seats_lost(seed: Seed, session: Session, house: House) -> List<Seat> {
  taken = divided_game().forecast()
  var game = Game { ..divided_game(), seed, session, house, votes_left: 0, stage: :result(taken) }
  game.proceed()
  :election(defeats) = game.stage else panic("an election should follow this session")
  defeats.map(defeat => defeat.seat)
}

test "in a game, each member loses as often as their own card says" {
  house = House(List.filled_by(40, seat => Member { ..farmer(), footing: Footing.all[seat % 3] }))
  lost = List.filled_by(300, index => seats_lost(Seed(index + 1), 2, house)).flat_map(it => it)
  for seat in 0..40 {
    percent = lost.count(it => it == seat) / 3
    expect (percent - [10, 35, 70][seat % 3]).abs() <= 10
  }
}

test "each election has luck of its own" {
  house = divided_game().house
  expect seats_lost(1, 2, house) != seats_lost(1, 4, house)
  expect seats_lost(1, 2, house) != seats_lost(2, 2, house)
}

type Move =
  | offer(Seat, Offer)
  | take_up(u8)
  | move_work(Bool)
  | call_vote
  | proceed
  | hold_over(u8?)

test "a game reads back as it was saved, whatever has been played" (
  seed: Seed,
  work: Work,
  moves: List<Move>,
) {
  var game = Game(seed, work)
  for move in moves {
    match move {
      :offer(seat, offer) => game.make_offer(seat, offer)
      :take_up(at) => game.move_bill(game.paper[at % game.paper.size].bill, 0)
      :move_work(is_on_floor) => game.move_work(is_on_floor)
      :call_vote => game.call_vote()
      :proceed => game.proceed()
      :hold_over(choice) => game.hold_over(choice.map(at => game.paper[at % game.paper.size].bill))
    }
  }

  expect json.try_decode<Game>(json.encode(game)) == game
}
