import ./bills { Bill }
import ./game { Game }
import ./house { Seat, all_seats }
import ./voting { Offer }

// These play parliament No. 1, as the ticket's cases do.
pub fn seat_of(game: Game, name: Str) -> Seat {
  all_seats().first_where(seat => game.house.members[seat].name == name)
    else panic("{name} should be sitting")
}

pub fn pledge(edit game: Game, name: Str, bill: Bill) {
  seat = seat_of(game, name)
  game.make_offer(seat, Offer { ..game.deal[seat], pledge: bill })
  expect game.deal[seat].pledge == bill
}

// As the main button does.
pub fn press(edit game: Game, presses: Int) {
  for _ in 0..presses {
    if game.stage is :debate { game.call_vote() } else { game.proceed() }
  }
}

fn choices(game: Game, name: Str) -> List<Bill> { game.pledgeable(seat_of(game, name)) }

fn score(game: Game, name: Str) -> Int { game.forecast().opinions()[seat_of(game, name)] }

test "a pledge names a later bill that helps what its member loves, and that nobody else has" {
  var game = Game(1, :lighthouse)
  expect choices(game, "Ravi Jupp") == [:serpents, :footnotes]
  expect choices(game, "Zelda Haddock") == []
  expect choices(game, "Olive Yeo") == [:cats, :ballast, :bunting]

  pledge(edit game, "Ravi Jupp", :footnotes)
  expect choices(game, "Maud Sallow") == [:serpents]
  expect game.refusal(seat_of(game, "Maud Sallow"), Offer { pledge: :footnotes }) == :bad_pledge

  pledge(edit game, "Ravi Jupp", :serpents)
  expect choices(game, "Maud Sallow") == [:footnotes]
}

test "a pledge adds 2, on top of a favor and a project" {
  var game = Game(1, :lighthouse)
  press(edit game, 2)
  expect score(game, "Maud Sallow") == -1
  pledge(edit game, "Maud Sallow", :serpents)
  expect score(game, "Maud Sallow") == 1
  game.make_offer(12, Offer { favor: true, project: true, pledge: :serpents })
  expect score(game, "Maud Sallow") == 6
}

test "only next session's bills will do on a last vote, so the very last has none" {
  var game = Game(1, :lighthouse)
  game.move_bill(:beards, 1)
  press(edit game, 2)
  expect choices(game, "Olive Yeo") == [:cats, :ballast, :bunting]
  press(edit game, 2)
  expect choices(game, "Olive Yeo") == [:bunting]
  press(edit game, 45)
  expect (game.session, game.votes_left, game.stage) == (8, 1, :debate)
  expect all_seats().all(seat => game.pledgeable(seat).is_empty())
}

test "a pledge is set aside for the great work, and withdrawn for another bill" {
  var game = Game(1, :lighthouse)
  pledge(edit game, "Olive Yeo", :cats)
  offered = game
  game.move_work(true)
  expect all_seats().all(seat => game.deal[seat] == Offer {} and game.pledgeable(seat).is_empty())
  game.move_work(false)
  expect game == offered

  game.move_bill(:cats, 0)
  game.move_bill(:regattas, 0)
  expect game == Game(1, :lighthouse)
}
