import ../game { Game }
import ../house { House }
import ../members { Member }
import ../samples { farmer, game_with, pledge_all_of_session_2, press }
import ../voting { Offer }

fn overbooked(game: Game) -> List<(Int, Int, Int)> {
  game.would_overbook().map(it => (it.session, it.pledged, it.votes))
}

test "four open pledges overbook a session in each debate, until one of its bills has the floor" {
  var game = Game(1, :lighthouse)
  pledge_all_of_session_2(edit game)
  for _ in 0..3 {
    expect overbooked(game) == [(2, 4, 3)]
    press(edit game, 1)
    expect overbooked(game) == []
    press(edit game, 1)
  }

  expect overbooked(game) == [(2, 3, 2)]

  // The great work takes a vote and hears no bill. It needn't be paid for to show that.
  game.move_work(true)
  expect not game.can_vote() and overbooked(game) == [(2, 4, 2)]
}

test "the great work overbooks a session unless it's about to pass" {
  (favors, treasury) = (each(0, 1), each(0, 90))
  var members =
    List.filled(40, Member { ..farmer(), loves: :books, likes: :mills, dislikes: :farms, favors })
  for seat in 0..2 { members[seat] = farmer() }
  var game = game_with(House(members), treasury)
  game.move_bill(:hens, 0)
  game.make_offer(0, Offer { pledge: :marshes })
  game.make_offer(1, Offer { pledge: :fog })
  press(edit game, 2)
  expect game.house.pledges.map(it => it.standing) == [:open, :open] and overbooked(game) == []

  game.bring_up_work()
  is_about_to_pass = favors == 1 and treasury == 90
  expect game.forecast().passes() == (favors == 1)
  expect overbooked(game) == (if is_about_to_pass { [] } else { [(1, 2, 1)] })
}
