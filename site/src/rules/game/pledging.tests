import ../bills { Bill }
import ../casting { order_paper }
import ../game { Game }
import ../great_work { matters_to_work, promises }
import ../house { House, Seat, all_seats }
import ../margins { margin_now, margin_without_mood }
import ../members { Interest, Member }
import ../pledges { Standing }
import ../samples { after, farmer, game_with, pledge, press, seat_of }
import ../voting { Offer }

fn choices(game: Game, name: Str) -> List<Bill> { game.pledgeable(seat_of(game, name)) }

fn score(game: Game, name: Str) -> Int { game.forecast().opinions()[seat_of(game, name)] }

test "a pledge names a later bill that helps what its member loves, and that nobody else has" {
  var game = Game(1, :lighthouse)
  expect choices(game, "Ravi Jupp") == [:serpents, :footnotes]
  expect choices(game, "Zelda Haddock") == []
  expect choices(game, "Olive Yeo") == [:cats, :ballast, :bunting]

  pledge(edit game, "Ravi Jupp", :footnotes)
  expect choices(game, "Maud Sallow") == [:serpents]
  expect game.refusal(seat_of(game, "Maud Sallow"), Offer { pledge: :footnotes }) == :bad_pledge

  pledge(edit game, "Ravi Jupp", :serpents)
  expect choices(game, "Maud Sallow") == [:footnotes]
}

test "a pledge adds 2, on top of a favor and a project" {
  var game = Game(1, :lighthouse)
  press(edit game, 2)
  expect score(game, "Maud Sallow") == -1
  pledge(edit game, "Maud Sallow", :serpents)
  expect score(game, "Maud Sallow") == 1
  game.make_offer(seat_of(game, "Maud Sallow"), Offer {
    favor: true,
    project: true,
    pledge: :serpents,
  })

  expect score(game, "Maud Sallow") == 6
}

test "only next session's bills will do on a last vote, so the very last has none" {
  var game = Game(1, :lighthouse)
  game.move_bill(:beards, 1)
  press(edit game, 2)
  expect choices(game, "Olive Yeo") == [:cats, :ballast, :bunting]
  press(edit game, 2)
  expect choices(game, "Olive Yeo") == [:bunting]
  press(edit game, 45)
  expect (game.session, game.votes_left, game.stage) == (8, 1, :debate)
  expect all_seats().all(seat => game.pledgeable(seat).is_empty())
}

test "a pledge is set aside for the great work, and withdrawn for another bill" {
  var game = Game(1, :lighthouse)
  pledge(edit game, "Olive Yeo", :cats)
  offered = game
  game.move_work(true)
  expect all_seats().all(seat => game.deal[seat] == Offer {} and game.pledgeable(seat).is_empty())
  game.move_work(false)
  expect game == offered

  game.move_bill(:cats, 0)
  game.move_bill(:regattas, 0)
  expect game == Game(1, :lighthouse)
}

fn standings(game: Game) -> List<Standing> { game.house.pledges.map(pledge => pledge.standing) }

fn member(game: Game, name: Str) -> Member { game.house.members[seat_of(game, name)] }

test "a pledge opens even if its vote falls, and when it's kept the member can take another" {
  var game = Game(1, :lighthouse)
  game.move_bill(:beards, 0)
  pledge(edit game, "Dorcas Gudgeon", :regattas)
  expect standings(game) == []
  press(edit game, 2)
  expect game.acts == [] and standings(game) == [:open] and choices(game, "Dorcas Gudgeon") == []
  press(edit game, 2)
  expect standings(game) == [:kept] and choices(game, "Dorcas Gudgeon") == [:bunting]
}

test "a pledge whose bill falls cancels the favors left after one that the vote called" {
  var members = List.filled(40, Member { ..farmer(), loves: :mills, dislikes: :farms })
  members[0] = Member { ..farmer(), favors: 3 }
  var game = game_with(House(members), 0)
  game.move_bill(:hens, 0)
  game.make_offer(0, Offer { pledge: :marshes })
  press(edit game, 2)
  game.make_offer(0, Offer { favor: true })
  press(edit game, 1)
  expect standings(game) == [:broken] and game.house.members[0].has_grudge
  expect (game.house.redeemed, game.house.cancelled, game.house.owed()) == (1, 2, 0)
}

test "a last vote on the great work breaks today's pledges and not next session's, pass or fall" {
  likes = each(Interest.mills, Interest.ships)
  var members = List.filled(40, Member { ..farmer(), loves: :books, likes, dislikes: :farms })
  members[0] = farmer()
  members[1] = Member { ..farmer(), loves: :fairs }
  if likes == :mills { members = members.map(it => Member { ..it, favors: 1 }) }
  var game = game_with(House(members), 90)
  for seat, bill in [Bill.fog, Bill.lunch, Bill.footnotes] {
    game.make_offer(Seat(seat), Offer { pledge: bill })
  }

  press(edit game, 4)
  game.bring_up_work()
  press(edit game, 1)
  expect game.is_work_passed() == (likes == :mills)
  expect standings(game) == [:broken, :broken, :open]
}

test "a pledge that's left unheard is broken before the election, even if its holder then loses" {
  var game = Game(1, :lighthouse)
  pledge(edit game, "Maud Sallow", :serpents)
  press(edit game, 6)
  game.move_bill(:serpents, 3)
  press(edit game, 4)
  expect standings(game) == [:open]
  press(edit game, 2)
  successor = game.house.members[seat_of(after(0), "Maud Sallow")]
  expect successor.name == "Bridget Snell" and not successor.has_grudge
  expect standings(game) == [:broken] and game.house.cancelled > 0
}

test "a newcomer doesn't inherit a pledge, and its bill can be pledged again" {
  var game = Game(1, :lighthouse)
  press(edit game, 6)
  seat = seat_of(game, "Cyril Dimmock")
  pledge(edit game, "Cyril Dimmock", :skittles)
  press(edit game, 2)
  expect not all_seats().any(it => game.can_pledge(it, :skittles))
  press(edit game, 5)
  expect standings(game) == [:void] and game.house.members[seat].name != "Cyril Dimmock"
  game.move_bill(:skittles, 1)
  expect all_seats().any(it => game.can_pledge(it, :skittles))
}

test "a grudge counts in the margins, the promises and the stars, but not in who sponsors a bill" {
  var plain = Game(1, :lighthouse), game = Game(1, :lighthouse)
  pledge(edit game, "Rosalind Pardo", :serpents)
  press(edit plain, 8)
  press(edit game, 8)
  expect member(game, "Rosalind Pardo").has_grudge

  // Her +2 on the Footnotes is now an abstention, and her −1 on the great work is −3.
  expect margin_now(game, :footnotes) == margin_now(plain, :footnotes) - 1
  expect margin_without_mood(game, :footnotes) == margin_without_mood(plain, :footnotes) - 1
  expect promises(game).opinions()[seat_of(game, "Rosalind Pardo")] == -3

  // On the viaduct this member scores −1, so a limit of 1 is enough only without a grudge.
  scholar = Member { ..farmer(), loves: :books, likes: :mills, dislikes: :fairs, limit: 1 }
  work = game_with(game.house, 0)
  expect matters_to_work(work, scholar)
  expect not matters_to_work(work, Member { ..scholar, has_grudge: true })

  for session in 1..=8 {
    expect order_paper(1, session, game.house) == order_paper(1, session, plain.house)
  }
}
